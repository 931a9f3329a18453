import test_tabs { css }
import server/scenarios { TestClient }
import ./main { play }
import ./people { first_steward, invited }

pub fn add_species(steward: TestClient, botanical_name: Name, common_name: Name) -> Text {
  steward.send(Server.species.add(SpeciesDetails { botanical_name, common_name }))
}

test "a species can't be listed twice, however it's written" with scenarios {
  play(() => {
    steward = first_steward()
    _ = add_species(steward, "Brassica oleracea", "Cabbages")
    spellings: List<Name> = [
      " brassica  OLERACEA",
      "Brassica oleracea var. acephala",
      "Brassica × oleracea L.",
      "Brassica oleracea, var. acephala",
      "Brassica oleracea(galega)",
      "Brassica\toleracea",
      "Brássica oleracea",
      "B. oleracea",
    ]
    for spelling in spellings {
      expect add_species(steward, spelling, "Kales") fails e
        and e.message == "Brassica oleracea is already listed, and all its forms can cross."
    }

    _ = add_species(steward, "Brassica rapa", "Turnips")
    expect steward.send(Server.species.list()).size == 2
  })
}

fn rename_species(steward: TestClient, id: Text, botanical_name: Name) -> Text {
  was = copy steward.send(Server.species.list()).filter(it => it.id == id)[0].details
  _ = steward.send(Server.species.update(id, Edit.of(was, SpeciesDetails {
    ..was,
    botanical_name,
  })))

  id
}

test "a hyphen in a botanical name counts as a space" with scenarios {
  play(() => {
    steward = first_steward()
    _ = add_species(steward, "Brassica oleracea", "Cabbages")
    _ = add_species(steward, "Brassica rapa", "Turnips")
    figs = add_species(steward, "Opuntia ficus-indica", "Prickly pears")
    spellings: List<Name> = [
      "Brassica oleracea-acephala",
      "Brassica oleracea- couve",
      "Brassica-oleracea",
      "-Brassica rapa",
    ]
    for spelling in spellings {
      expect add_species(steward, spelling, "Kales") fails e and e.field == "botanical_name"
      expect rename_species(steward, figs, spelling) fails e and e.field == "botanical_name"
    }

    expect add_species(steward, "Opuntia ficus indica", "Figs") fails e
      and e.message == "Opuntia ficus-indica is already listed, and all its forms can cross."
    _ = add_species(steward, "Opuntia stricta", "Erect prickly pears")
    _ = add_species(steward, "Brassica napus", "Rape")
  })
}

test "a steward adds, renames and removes a species" with scenarios, test_tabs {
  play(() => {
    tab = first_steward().open_tab("/seeds")
    tab.click("Add a species")
    tab.type("Botanical name", "Zea")
    tab.click(css("[role=option]", showing: "Zea mays"))
    expect tab.value("Common name") == "Maize"
    tab.click("Save")
    expect tab.texts(css(".list strong")) == ["Maize"]

    tab.click("Edit Maize")
    tab.type("Common name", "Milho")
    tab.click("Save")
    expect tab.texts(css(".list strong")) == ["Milho"]

    tab.click("Edit Milho")
    tab.click("Remove")
    tab.click(css(".confirm button", text: "Remove"))
    expect tab.count(css(".list li")) == 0
  })
}

test "a grower sees the species, and can't change them" with scenarios, test_tabs {
  play(() => {
    _ = add_species(first_steward(), "Zea mays", "Maize")
    (rui, _) = invited("rui")
    tab = rui.open_tab("/seeds")
    expect tab.is_visible("Zea mays") and tab.count(css("main button")) == 0
    expect add_species(rui, "Vicia faba", "Broad beans") fails e and e.kind is :forbidden
  })
}

test "a species that an earlier release listed twice can be edited, but not listed again" {
  var db = State {}
  db.species.put("a", Species { botanical_name: "Brassica oleracea", common_name: "Cabbages" })
  db.species.put("b", Species { botanical_name: "Brassica-oleracea", common_name: "Kales" })
  save(edit db, "b", SpeciesDetails { botanical_name: "Brassica-oleracea", common_name: "Couves" })
  expect db.species.get("b")?.common_name == "Couves"
  again = SpeciesDetails { botanical_name: "Brassica oleracea", common_name: "Couves" }
  expect save(edit db, each("b", "c"), again) fails e and e.field == "botanical_name"
}
