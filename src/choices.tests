// Names needn't be unique, so these tests draw them from just two, and expect that no two choices
// in a form read alike.
import random { Rng }
import test_tabs { BrowserTab, css }
import server/scenarios { TestClient }
import ./gardens { add_garden }
import ./main { play }
import ./people { first_steward, id_of }
import ./species { add_species }
import ./state { Name }
import ./varieties { add_variety }

test "each person reads differently where a garden's growers are chosen" (seed: u32)
    with scenarios, test_tabs {
  play(() => {
    var rng = random.new(seed)
    steward = first_steward()
    for n in 0..5 {
      steward.send(Server.people.invite(either(edit rng, "Maria", "Steward"), "{n}@example.com"))
    }

    office = steward.open_tab("/gardens")
    office.click("Add a garden")
    office.type("Who grows here", "a")
    expect Set.of(office.texts(css("[role=option]"))).size == 6
  })
}

test "each species reads differently where a variety's is chosen" (seed: u32)
    with scenarios, test_tabs {
  play(() => {
    office = steward_with_beans(seed).open_tab("/seeds")
    office.click("Add a variety")
    expect Set.of(office.texts(css("dialog option + option"))).size == 3
  })
}

test "each variety reads differently where a turn is asked for" (seed: u32)
    with scenarios, test_tabs {
  play(() => {
    tab = steward_with_beans(seed).open_tab("/turns/new")
    var choices = Set<(Text?, Text)>()
    for n in 1..=tab.count(css("optgroup")) {
      heading = tab.attribute(css("optgroup:nth-of-type({n})"), "label")
      for text in tab.texts(css("optgroup:nth-of-type({n}) option")) {
        choices.add((heading, text))
      }
    }

    expect choices.size == 3
  })
}

// Three species have a variety each, and the steward has a garden.
fn steward_with_beans(seed: u32) -> TestClient {
  var rng = random.new(seed)
  steward = first_steward()
  _ = add_garden(steward, "Eira", [id_of(steward, "admin")])
  beans: List<Name> = ["Phaseolus vulgaris", "Phaseolus coccineus", "Vigna unguiculata"]
  for botanical_name in beans {
    species_id = add_species(steward, botanical_name, either(edit rng, "Feijão", "Feijoca"))
    _ = add_variety(steward, either(edit rng, "Branco", "Rajado"), species_id, 2020)
  }

  steward
}

fn either(edit rng: Rng, one: Name, other: Name) -> Name {
  if rng.chance(0.8) { one } else { other }
}
