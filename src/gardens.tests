import test_tabs { css }
import server/saved_state
import server/scenarios { TestClient, set_disk_fault, wait }
import ./account { joined }
import ./main { play }
import ./people { first_steward, id_of, invited }

pub fn add_garden(
  steward: TestClient,
  name: Name,
  grower_ids: List<Text> = [],
  address: Note = "",
  village: Name = "Soajo",
) -> Text {
  steward.send(Server.gardens.add(GardenDetails { name, village, grower_ids, address }))
}

fn neighbor_ids(member: TestClient) -> List<List<Text>> {
  member.send(Server.gardens.list()).map(it => it.neighbor_ids)
}

test "being close goes both ways, isn't passed on, and can be undone from either side"
    with scenarios {
  play(() => {
    steward = first_steward()
    (a, b, c) = (add_garden(steward, "A"), add_garden(steward, "B"), add_garden(steward, "C"))
    steward.send(Server.gardens.set_close((a, b), true))
    steward.send(Server.gardens.set_close((c, b), true))
    expect neighbor_ids(steward) == [[b], [a, c], [b]]
    steward.send(Server.gardens.set_close((b, a), false))
    expect neighbor_ids(steward) == [[], [c], [b]]
    expect steward.send(Server.gardens.set_close((a, a), true)) fails e and e.kind is :invalid
    expect steward.send(Server.gardens.set_close((a, "gone"), true)) fails e
      and e.kind is :not_found
  })
}

test "a garden that's removed is nobody's neighbor" with scenarios {
  play(() => {
    steward = first_steward()
    (a, b) = (add_garden(steward, "A"), add_garden(steward, "B"))
    steward.send(Server.gardens.set_close((a, b), true))
    steward.send(Server.gardens.remove(b, Seen.of(steward.send(Server.gardens.list())[1].details)))
    expect neighbor_ids(steward) == [[]]
  })
}

test "only its growers and the stewards see a garden's address" with scenarios {
  play(() => {
    (steward, (rui, rui_id), (ana, _)) = (first_steward(), invited("rui"), invited("ana"))
    _ = add_garden(steward, "Eira", [rui_id], address: "Rua da Fonte 3")
    addresses = [steward, rui, ana].map(it => it.send(Server.gardens.list())[0].details.address)
    expect addresses == ["Rua da Fonte 3", "Rua da Fonte 3", ""]
  })
}

test "a garden has a name of its own, and growers who have been let in" with scenarios {
  play(() => {
    (steward, _, (_, rui_id)) = (first_steward(), joined("new"), invited("rui"))
    _ = add_garden(steward, "Eira")
    expect add_garden(steward, "EIRA ") fails e and e.message == "Another garden has this name."
    wrong: List<List<Text>> = [[id_of(steward, "new")], ["nobody"], [rui_id, rui_id]]
    for grower_ids in wrong {
      expect add_garden(steward, "Lameiro", grower_ids) fails e and e.kind is :invalid
    }
  })
}

test "withdrawing an invitation takes the person out of their gardens" with scenarios {
  play(() => {
    steward = first_steward()
    steward.send(Server.people.invite("Rui", "rui@example.com"))
    _ = add_garden(steward, "Eira", [id_of(steward, "rui")])
    steward.send(Server.people.withdraw(id_of(steward, "rui")))
    expect steward.send(Server.gardens.list())[0].details.grower_ids.is_empty()
  })
}

// ## Through the page

test "a steward adds a garden with its grower, and says what it's close to"
    with scenarios, test_tabs {
  play(() => {
    (steward, (rui, _)) = (first_steward(), invited("Rui"))
    _ = (add_garden(steward, "Lameiro"), add_garden(steward, "Monte"))
    office = steward.open_tab("/gardens")
    office.click("Add a garden")
    office.type("Name", "Eira")
    office.type("Village", "Lindoso")
    office.type("Address (optional)", "Rua da Fonte 3")
    office.type("Who grows here", "ru")
    office.click(css("[role=option]", text: "Rui (rui@example.com)"))
    office.click("Save")
    office.click("Close to Lameiro")

    tab = rui.open_tab("/gardens")
    expect tab.texts(css("aside dd")) == ["Lindoso", "Rua da Fonte 3", "Rui", "Lameiro"]
    expect tab.texts(css(".spot.near strong")) == ["Lameiro"] and tab.count(css(".map path")) == 1
    expect not tab.is_visible("Add a garden") and not tab.is_visible("Edit Eira")
    tab.click("Monte")
    expect tab.texts(css("aside dd")) == ["Soajo", "Nobody at present", "No other garden"]
  })
}

test "a box for being close goes back when the server refuses it" with scenarios, test_tabs {
  play(() => {
    (steward, was_close) = (first_steward(), each(false, true))
    pair = (add_garden(steward, "Eira"), add_garden(steward, "Lameiro"))
    steward.send(Server.gardens.set_close(pair, was_close))
    office = steward.open_tab("/gardens")
    set_disk_fault(:full)
    office.set_network(:late_request(2s))
    office.click("Close to Lameiro")
    expect office.is_checked("Close to Lameiro") != was_close
    wait(1m)
    expect office.has_text(css("body"), "This site has no room to save that.")
    expect office.is_checked("Close to Lameiro") == was_close
  })
}

test "a steward can tell two growers of one name apart" with scenarios, test_tabs {
  play(() => {
    steward = first_steward()
    steward.send(Server.people.invite("Maria", "soajo@example.com"))
    steward.send(Server.people.invite("Maria", "lindoso@example.com"))
    _ = add_garden(steward, "Eira")
    office = steward.open_tab("/gardens")
    office.click("Edit Eira")
    office.type("Who grows here", "maria")
    office.click(css("[role=option]", showing: "lindoso@example.com"))
    office.click("Save")
    expect steward.send(Server.gardens.list())[0].details.grower_ids == [id_of(steward, "lindoso")]
  })
}

test "editing a garden keeps its growers and its address" with scenarios, test_tabs {
  play(() => {
    (steward, (_, rui_id)) = (first_steward(), invited("Rui"))
    _ = add_garden(steward, "Eira", [rui_id], address: "Rua da Fonte 3")
    office = steward.open_tab("/gardens")
    office.click("Edit Eira")
    office.type("Village", "Lindoso")
    office.click("Save")
    expect office.texts(css("aside dd")) == ["Lindoso", "Rua da Fonte 3", "Rui"]

    office.click("Edit Eira")
    office.click(css("button.remove"))
    office.click(css(".confirm button", text: "Remove"))
    expect office.is_visible("No gardens have been recorded yet.")
  })
}

test "a garden's form stays open when its steward is listed in another garden"
    with scenarios, test_tabs {
  play(() => {
    steward = first_steward()
    _ = add_garden(steward, "Eira")
    office = steward.open_tab("/gardens")
    office.click("Edit Eira")
    office.type("Village", "Lindoso")
    _ = add_garden(steward, "Moinho", [id_of(steward, "admin")])
    wait(10s)
    office.click("Save")
    expect steward.send(Server.gardens.list()).map(it => it.details.village) == ["Lindoso", "Soajo"]
  })
}

test "the garden that's shown stays until another is chosen, whatever happens to the growers" (
  changes: [(Bool, Bool); 4],
) with scenarios, test_tabs {
  play(() => {
    steward = first_steward()
    own_id = id_of(steward, "admin")
    _ = (add_garden(steward, "Eira"), add_garden(steward, "Moinho", [own_id]))
    office = steward.open_tab("/gardens")
    for (is_eira, is_listed) in changes {
      garden = steward.send(Server.gardens.list())[if is_eira { 0 } else { 1 }]
      wanted = GardenDetails { ..garden.details, grower_ids: if is_listed { [own_id] } else { [] } }
      _ = steward.send(Server.gardens.update(garden.id, Edit.of(garden.details, wanted)))
      wait(10s)
      expect office.texts(css("aside h2")) == ["Moinho"]
    }
  })
}

test "a garden that an earlier release listed twice can be edited, but not listed again" {
  var db = State {}
  db.gardens.put("a", Garden { name: "Horta 2", village: "Soajo", grower_ids: ["ana"] })
  db.gardens.put("b", Garden { name: "Horta2", village: "Soajo", grower_ids: ["rui"] })
  tx = saved_state.fake_tx("steward", Moment.epoch(), Role.steward.rank())
  save(edit db, tx, "a", GardenDetails { name: "Horta 2", village: "Soajo" })
  save(edit db, tx, "b", GardenDetails { name: "Horta2", village: "Soajo" })
  expect db.growers_of("a").is_empty() and db.growers_of("b").is_empty()
  again = GardenDetails { name: "Horta 2", village: "Soajo" }
  expect save(edit db, tx, each("b", "c"), again) fails e and e.field == "name"
}
