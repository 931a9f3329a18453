import test_tabs { css }
import server/saved_state
import server/scenarios { TestClient, day, move_clock }
import ./main { play }
import ./people { first_steward, invited }
import ./species { add_species }
import ./state { Species }
import ./village { village }

pub fn add_variety(
  steward: TestClient,
  name: Name,
  species_id: Text,
  harvest_year: HarvestYear,
  note: Note = "",
) -> Text {
  steward.send(Server.varieties.add(VarietyDetails { name, species_id, harvest_year, note }))
}

test "the varieties are listed oldest seed first, with their ages" with scenarios, test_tabs {
  play(() => {
    steward = first_steward()
    kale = add_species(steward, "Brassica oleracea", "Kales")
    _ = add_variety(steward, "Galega", kale, 2026)
    _ = add_variety(steward, "Pigarro", add_species(steward, "Zea mays", "Maize"), 2027)
    _ = add_variety(steward, "Penca", kale, 2019)

    tab = invited("rui").0.open_tab("/seeds")
    expect tab.texts(css("tbody td")) == [
      "Penca", "Kales", "2019", "8 years", "None",
      "Galega", "Kales", "2026", "1 year", "None",
      "Pigarro", "Maize", "2027", "Fresh", "None",
    ]
    expect tab.attribute(test_tabs.in_row("Penca", css(".gauge span")), "style") == "width: 80%;"
    expect not tab.is_visible("Add a variety") and not tab.is_visible("Edit Penca")
  })
}

test "a steward adds, edits and removes a variety" with scenarios, test_tabs {
  play(() => {
    steward = first_steward()
    _ = add_species(steward, "Zea mays", "Maize")
    tab = steward.open_tab("/seeds")
    tab.click("Add a variety")
    tab.type("Name", "Pigarro")
    tab.type("Its species", "Maize (Zea mays)")
    tab.type("Year of the last harvest", "2028")
    tab.click("Save")
    expect tab.is_visible("That year hasn't come yet.")
    tab.type("Year of the last harvest", "2021")
    tab.click("Save")
    expect tab.is_visible("6 years")

    tab.click("Edit Pigarro")
    tab.type("Year of the last harvest", "2024")
    tab.click("Save")
    expect tab.is_visible("3 years")

    tab.click("Edit Pigarro")
    tab.click("Remove")
    tab.click(css(".confirm button", text: "Remove"))
    expect tab.is_visible("No varieties have been recorded yet.")
  })
}

test "a variety needs a species, and a name of its own within that" with scenarios {
  play(() => {
    steward = first_steward()
    maize = add_species(steward, "Zea mays", "Maize")
    _ = add_variety(steward, "Branco", maize, 2020)
    expect add_variety(steward, " BRANCO", maize, 2021) fails e and e.field == "name"
    _ = add_variety(steward, "Amarelo de Aperrela", maize, 2020)
    expect add_variety(steward, "Amarelo  de Aperrela", maize, 2021) fails e and e.field == "name"
    expect add_variety(steward, "Pigarro", "no-such-id", 2021) fails e and e.field == "species_id"
    _ = add_variety(steward, "Branco", add_species(steward, "Phaseolus vulgaris", "Beans"), 2020)
  })
}

test "a species that has varieties can't be removed" with scenarios {
  play(() => {
    steward = first_steward()
    _ = add_variety(steward, "Pigarro", add_species(steward, "Zea mays", "Maize"), 2020)
    seen = Seen.of(steward.send(Server.species.list())[0])
    expect steward.send(Server.species.remove(seen)) fails e
      and e.message == "This species still has varieties, so it can't be removed."
  })
}

test "one steward's edit doesn't undo another's" with scenarios {
  play(() => {
    steward = first_steward()
    id = add_variety(steward, "Pigarro", add_species(steward, "Zea mays", "Maize"), 2020)
    was = copy steward.send(Server.varieties.list())[0].details
    _ = steward.send(Server.varieties.update(id, Edit.of(was, VarietyDetails {
      ..was,
      harvest_year: 2026,
    })))

    stale = Edit.of(was, VarietyDetails { ..was, name: "Amarelo" })
    expect steward.send(Server.varieties.update(id, stale)) fails e
      and e.code == "changed_elsewhere"
  })
}

test "a variety shows its next turn, and then that a harvest may need recording"
    with scenarios, test_tabs {
  play(() => {
    circle = village()
    _ = circle.ask("Penca de Chaves", "Fonte", "05-01", "05-31")
    _ = circle.ask("Penca de Chaves", "Eira", "03-01", "03-02")
    circle.confirm(2027)
    _ = circle.ask("Pigarro", "Eira", "07-01", "07-31")
    office = circle.steward.open_tab("/seeds")
    expect office.texts(css(".next-turn")) == ["Mar 1 – Mar 2, 2027"]
    expect office.count(css(".badge")) == 0

    move_clock(day * 2)
    office.reload()
    expect office.texts(css(".next-turn")) == ["May 1 – May 31, 2027"]
    expect office.texts(css(".badge")) == ["Flowered in 2027"]
    expect office.texts(css(".last-harvest > div"))[..3] == ["2019", "Flowered in 2027", "2022"]
    office.click("Edit Penca de Chaves")
    office.type("Year of the last harvest", "2027")
    office.click("Save")
    expect office.count(css(".badge")) == 0
  })
}

test "a variety that an earlier release listed twice can be edited, but not listed again" {
  var db = State {}
  for (id, name, species_id) in [
    ("a", "Roxa 2", "kale"), ("b", "Roxa2", "kale"), ("c", "Roxa2", "pea"),
  ] {
    db.species.put(species_id, Species { botanical_name: "Planta", common_name: "Plant" })
    db.varieties.put(id, Variety {
      name: Name.of(name) else panic("not a name"),
      species_id,
      harvest_year: 1950,
      note: "",
    })
  }

  edited = VarietyDetails { name: "Roxa2", species_id: "kale", harvest_year: 1960 }
  var tx = saved_state.fake_tx("steward", Moment.epoch())
  save(edit db, edit tx, "b", edited)
  expect db.varieties.get("b")?.harvest_year == 1960
  expect save(edit db, edit tx, each("a", "c", "d"), edited) fails e and e.field == "name"
}
