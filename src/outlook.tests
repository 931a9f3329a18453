import test_tabs { BrowserTab, css }
import server/scenarios
import ./main { play }
import ./village { busy_village, days, village }

fn choose_dates(tab: BrowserTab, first: Str, last: Str) {
  tab.type("First flowers", "2027-{first}")
  tab.type("Last flowers", "2027-{last}")
}

test "a grower sees what's nearby and how they'd fare, and then asks" with scenarios, test_tabs {
  play(() => {
    circle = busy_village()
    tab = circle.ines.open_tab("/")
    tab.click("Ask for a turn")
    tab.type("Garden", "Socalcos")
    tab.type("Variety", "Tronchuda (seed from 2024)")
    expect tab.texts(css(".chart small")) == ["Lameiro · Confirmed", "Socalcos · Clashes"]

    choose_dates(tab, "04-30", "05-31")
    expect tab.texts(css(".clashes p"))
      == ["Would cross with Couve-galega in Lameiro (Rui), Apr 30. That turn is already confirmed."]
    choose_dates(tab, "05-01", "05-31")
    expect tab.is_visible("As things stand, this would be proposed.")
    tab.click("Ask")
    expect tab.address() == "/turns"
    expect tab.texts(css("section.proposed h3")) == ["Penca de Chaves", "Tronchuda"]
  })
}

test "a grower is told whom they'd push out, and looking changes nothing"
    with scenarios, test_tabs {
  play(() => {
    circle = village()
    galega = circle.ask("Couve-galega", "Lameiro", "04-01", "04-30")
    tab = circle.ana.open_tab("/turns/new")
    tab.type("Variety", "Penca de Chaves (seed from 2019)")
    choose_dates(tab, "04-20", "05-20")
    expect tab.is_visible("The proposal would then leave out Couve-galega in Lameiro (Rui).")
    expect circle.turn(galega).status is :proposed
  })
}

test "a request that would be refused isn't said to be proposed" with scenarios {
  play(() => {
    circle = village()
    held = circle.ask("Pigarro", "Eira", "07-01", "07-31")
    circle.confirm(2027)
    (own, other) = (
      circle.ask("Pigarro", "Eira", "08-01", "08-31"),
      circle.ask("Pigarro", "Lameiro", "08-01", "08-31"),
    )

    (garden_id, variety_id) = (circle.id("Eira"), circle.id("Pigarro"))
    again = Request { garden_id, variety_id, period: days("08-01", "08-31") }
    later = Request { ..again, period: days("09-01", "09-30") }
    expect circle.ana.send(Server.outlook.of(again, none)) is none
    expect circle.ana.send(Server.outlook.of(later, own)) is not none
    for id in [held, other, "gone"] { expect circle.ana.send(Server.outlook.of(later, id)) is none }

    another_variety = Request { ..later, variety_id: circle.id("Verdeal") }
    expect circle.ana.send(Server.outlook.of(another_variety, own)) is none
  })
}

test "dates that won't do are refused in words, and stay in the form" with scenarios, test_tabs {
  play(() => {
    tab = village().ana.open_tab("/turns/new")
    tab.type("Variety", "Pigarro (seed from 2022)")
    choose_dates(tab, "07-10", "07-01")
    tab.click("Ask")
    expect tab.has_text(css("form"), "The last day can't come before the first.")
    tab.type("Last flowers", "2028-08-01")
    tab.click("Ask")
    expect tab.has_text(css("form"), "A turn can't last more than a year.")
    expect tab.value("First flowers") == "2027-07-10" and tab.count(css(".alert")) == 0
  })
}

test "a request keeps its place while its dates are looked at, and loses it if they change"
    with scenarios, test_tabs {
  play(() => {
    circle = village()
    galega = circle.ask("Couve-galega", "Eira", "04-01", "04-30")
    _ = circle.ask("Tronchuda", "Lameiro", "04-01", "04-30")
    tab = circle.ana.open_tab("/turns")
    tab.click("Change dates")
    expect tab.is_visible("As things stand, this would be proposed.")
    choose_dates(tab, "04-30", "05-31")
    expect tab.has_text(css(".clashes"), "Its seed is as old, and it asked first.")
    choose_dates(tab, "05-01", "05-31")
    tab.click("Save")
    expect circle.turn(galega).crop.period == days("05-01", "05-31")
  })
}

test "the forms say so to someone who has no garden, or whose request is confirmed"
    with scenarios, test_tabs {
  play(() => {
    circle = village()
    id = circle.ask("Couve-galega", "Eira", "04-01", "04-30")
    circle.confirm(2027)
    expect circle.ana.open_tab("/turns/{id}/dates").has_text(css(".empty"), "can't be changed")
    office = circle.steward.open_tab("/turns/new")
    expect office.is_visible("You can ask for a turn once a steward has listed you in a garden.")
  })
}

test "a grower whose request clashes is offered the nearest free dates" with scenarios, test_tabs {
  play(() => {
    circle = village()
    _ = circle.ask("Pigarro", "Lameiro", "07-21", "08-31")
    verdeal = circle.ask("Verdeal", "Eira", "07-01", "07-25")
    tab = circle.ana.open_tab("/turns")
    expect tab.is_visible("The nearest free dates are Jun 26 – Jul 20, 2027.")
    tab.click("Change dates")
    tab.click("Use these dates")
    expect tab.value("First flowers") == "2027-06-26" and tab.value("Last flowers") == "2027-07-20"
    tab.click("Save")
    expect circle.turn(verdeal).status is :proposed
  })
}

test "dates that the garden has already asked for aren't offered" with scenarios, test_tabs {
  play(() => {
    circle = village()
    _ = circle.ask("Pigarro", "Lameiro", "07-21", "08-31")
    first_choice = circle.ask("Verdeal", "Eira", "07-01", "07-25")
    _ = circle.ask("Verdeal", "Eira", "06-26", "07-20")
    tab = circle.ana.open_tab("/turns/{first_choice}/dates")
    tab.click("Use these dates")
    tab.click("Save")
    expect circle.turn(first_choice).crop.period == days("06-25", "07-19")
  })
}
