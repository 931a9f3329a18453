import calls { Edit }
import test_tabs { css }
import server/scenarios { day, kill, move_clock, start, wait }
import ./main { play }
import ./scenes { before_correction, closeness, waiting_correction }
import ./varieties { VarietyDetails, add_variety }
import ./village { days, two_gardens }
import ./turns
import ./outlook

test "gardens that a steward marks as close count as close, though confirmed turns would cross"
    with scenarios {
  play(() => {
    (circle, penca, galega) = waiting_correction(:far_apart)
    newer = circle.ask("Galega", "Eira", "06-01", "06-30")
    older = circle.ask("Penca", "Lameiro", "06-10", "07-10")
    if each(false, true) {
      kill()
      start([])
    }

    expect closeness(circle) == "waiting"
    expect [penca, galega].map(id => (circle.turn(id).status, circle.turn(id).crop.period))
      == [(:confirmed, days("04-01", "04-30")), (:confirmed, days("04-15", "05-15"))]
    expect circle.reasons(penca) == [(galega, :confirmed)]
    expect circle.reasons(galega) == [(penca, :confirmed)]
    expect circle.turn(older).status is :proposed
    expect circle.reasons(newer) == [(older, :older_seed)]
    expect circle.turn(newer).free_period == days("05-11", "06-09")
  })
}

test "a correction takes effect when a turn that holds it up is given back" with scenarios {
  play(() => {
    var (circle, penca, galega) = waiting_correction(:far_apart)
    circle.pass_days(19)
    circle.rui.send(Server.turns.give_back(circle.seen(galega)))
    expect closeness(circle) == "close" and circle.reasons(penca).is_empty()
  })
}

test "a turn that's given back in flower holds it up through that day" with scenarios {
  play(() => {
    var (circle, penca, galega) = waiting_correction(:far_apart)
    circle.pass_days(50)
    circle.rui.send(Server.turns.give_back(circle.seen(galega)))
    expect closeness(circle) == "waiting" and circle.reasons(penca) == [(galega, :given_back)]
    circle.pass_days(1)
    expect closeness(circle) == "close"
  })
}

test "it takes effect by itself at the midnight when the first of them ends" with scenarios {
  play(() => {
    var (circle, _, _) = waiting_correction(:far_apart)
    circle.pass_days(60)

    // From just after 10:00 in Portugal on April 30.
    move_clock(13h + 50m)
    wait(3s)
    expect closeness(circle) == "waiting"
    move_clock(10m)
    wait(3s)
    expect closeness(circle) == "close"
  })
}

test "it takes effect though the server was down at that midnight" with scenarios {
  play(() => {
    var (circle, _, _) = waiting_correction(:far_apart)
    kill()
    move_clock(day * 61)
    start([])
    circle.pass_days(0)
    expect closeness(circle) == "close"
  })
}

test "a variety counts as of the species that a steward gives it, though confirmed turns would cross"
    with scenarios {
  play(() => {
    var (circle, _, nabo) = waiting_correction(:nabo_as_turnip)
    galega = circle.ask("Galega", "Eira", "05-05", "05-25")
    nabica = circle.ask("Nabiça", "Eira", "05-05", "05-25")
    circle.pass_days(60)
    expect circle.variety("Nabo").species == "Turnips"
    expect circle.reasons(each(galega, nabica)) == [(nabo, :confirmed)]

    circle.pass_days(1)
    expect circle.variety("Nabo").species == "Cabbages"
    expect circle.turn(nabica).status is :proposed
    expect circle.reasons(galega) == [(nabo, :confirmed)]
  })
}

test "the rest of an edit is saved, and a later edit leaves the correction waiting" with scenarios {
  play(() => {
    (circle, penca, nabo) = before_correction(:nabo_as_turnip)
    was = circle.variety("Nabo").details
    first = VarietyDetails { ..was, species_id: circle.id("Cabbages"), harvest_year: 2010 }
    second = VarietyDetails { ..first, name: "Couve-nabo", note: "From Ines" }
    for (from, to) in [(was, first), (first, second)] {
      expect circle.steward.send(Server.varieties.update(circle.id("Nabo"), Edit.of(from, to)))
        == to
      expect circle.variety("Nabo").details == to and circle.variety("Nabo").species == "Turnips"
      expect circle.reasons(penca) == [(nabo, :confirmed)]
    }
  })
}

test "a variety that's waiting keeps its name in both species" with scenarios {
  play(() => {
    (circle, _, _) = waiting_correction(:nabo_as_turnip)
    expect add_variety(circle.steward, "NABO", circle.id(each("Cabbages", "Turnips")), 2020) fails e
      and e.field == "name"
    was = circle.variety("Nabo").details
    renaming = Edit.of(was, VarietyDetails { ..was, name: each("Galega", "Nabiça") })
    expect circle.steward.send(Server.varieties.update(circle.id("Nabo"), renaming)) fails e
      and e.field == "name"
  })
}

test "one that leaves a species at once can take a name that's in use there" with scenarios {
  play(() => {
    circle = two_gardens()
    species_id = circle.id("Cabbages")
    circle.edit_variety("Nabo", was => VarietyDetails { ..was, name: "Nabiça", species_id })
    moved = circle.variety("Nabo")
    expect moved.details.name == "Nabiça" and moved.species == "Cabbages"
  })
}

test "turns that cross only by two corrections hold up both" with scenarios {
  play(() => {
    (circle, penca, galega) = waiting_correction(:far_apart)
    nabo = circle.grant("Nabo", "Lameiro", "04-01", "04-10")
    circle.set_species("Nabo", "Cabbages")
    circle.rui.send(Server.turns.give_back(circle.seen(galega)))
    expect closeness(circle) == "waiting" and circle.variety("Nabo").species == "Turnips"
    expect circle.reasons(nabo) == [(penca, :confirmed)]

    circle.set_close("Eira", "Lameiro", false)
    expect circle.variety("Nabo").species == "Cabbages"
  })
}

test "once a steward drops it, requests go by the old records" with scenarios, test_tabs {
  play(() => {
    (circle, penca, _) = waiting_correction(:far_apart)
    june = [
      circle.ask("Galega", "Eira", "06-01", "06-30"),
      circle.ask("Penca", "Lameiro", "06-10", "07-10"),
    ]

    office = circle.steward.open_tab("/gardens")
    expect office.is_checked("Close to Lameiro")
      and office.texts(css("aside .badge")) == ["Waiting"]
    if each(true, false) {
      office.click("Drop")
      office.click(css(".confirm button", text: "Drop"))
    } else {
      office.click("Close to Lameiro")
    }

    expect office.count(css(".correction")) == 0 and not office.is_checked("Close to Lameiro")
    expect closeness(circle) == "far" and circle.reasons(penca).is_empty()
    expect june.all(id => circle.turn(id).status is :proposed)
  })
}

test "a correction to a species is dropped by its button, or by choosing the old one"
    with scenarios, test_tabs {
  play(() => {
    (circle, penca, _) = waiting_correction(:nabo_as_turnip)
    office = circle.steward.open_tab("/seeds")
    expect office.texts(css(".correction h2"))
      == ["A correction is waiting: Nabo is Brassica oleracea"]
    if each(true, false) {
      office.click("Drop")
      office.click(css(".confirm button", text: "Drop"))
    } else {
      office.click("Edit Nabo")
      office.type("Its species", "Turnips (Brassica rapa)")
      office.click("Save")
    }

    expect office.count(css(".correction")) == 0 and circle.reasons(penca).is_empty()
    expect circle.variety("Nabo").details.species_id == circle.id("Turnips")
  })
}

test "a grower can't drop one, and nobody can once it has taken effect" with scenarios {
  play(() => {
    (circle, _, galega) = waiting_correction(:far_apart)
    dropping = Server.corrections.drop(circle.rui.send(Server.corrections.list())[0].correction)
    expect circle.rui.send(dropping) fails e and e.kind is :forbidden
    circle.rui.send(Server.turns.give_back(circle.seen(galega)))
    expect circle.rui.send(Server.corrections.list()).is_empty()
    expect circle.steward.send(dropping) fails e
      and e.message == "That correction is no longer waiting."
    expect closeness(circle) == "close"
  })
}

test "every grower sees what's waiting, and the turns that hold it up" with scenarios, test_tabs {
  play(() => {
    (circle, _, _) = waiting_correction(:far_apart)
    _ = circle.grant("Nabo", "Lameiro", "04-01", "04-30")
    tab = circle.ines.open_tab(each("/", "/gardens", "/seeds"))
    expect tab.texts(css(".correction h2"))
      == ["A correction is waiting: Eira and Lameiro are close"]
    expect tab.texts(css(".correction li")) == [
      "Penca in Eira (Ana), Apr 1 – Apr 30, 2027",
      "Galega in Lameiro (Rui), Apr 15 – May 15, 2027",
    ]
    expect not tab.is_visible("Drop")
  })
}

test "a grower's own screens count the garden that's waiting to be close"
    with scenarios, test_tabs {
  play(() => {
    (circle, _, _) = waiting_correction(:far_apart)
    tab = circle.ana.open_tab("/turns")
    expect tab.texts(css("section h2")) == ["Yours to flower"]
    expect tab.is_visible("A correction to the records is waiting for this turn.")
    expect tab.texts(css(".clashes p")) == [
      "Would cross with Galega in Lameiro (Rui), Apr 15 – Apr 30. That turn is already confirmed.",
    ]
    tab.visit("/gardens")
    expect tab.texts(css("aside dd")).last() == "Lameiro (waiting)"
    tab.visit("/")
    tab.click("Only my gardens and their neighbors")
    expect tab.texts(css(".turn-line strong")) == ["Penca", "Galega"]
  })
}

test "the map's line is dashed while two gardens are waiting to be close"
    with scenarios, test_tabs {
  play(() => {
    (circle, _, galega) = waiting_correction(:far_apart)
    tab = circle.ines.open_tab("/gardens")
    expect tab.count(css(".map path")) == 1 and tab.count(css(".map path.waiting")) == 1
    circle.rui.send(Server.turns.give_back(circle.seen(galega)))
    tab.reload()
    expect tab.count(css(".map path")) == 1 and tab.count(css(".map path.waiting")) == 0
  })
}

test "a variety that's waiting is among the nearby turns of both species" with scenarios {
  play(() => {
    (circle, _, _) = waiting_correction(:nabo_as_turnip)
    nearby = ["Galega", "Nabiça", "Nabo"].map(variety => {
      listed = circle.ana.send(Server.outlook.nearby(circle.id("Eira"), circle.id(variety)))
      listed.map(it => it.crop.variety).join(" ")
    })

    expect nearby == ["Penca Nabo", "Nabo", "Penca Nabo"]
  })
}
