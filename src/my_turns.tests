import test_tabs { BrowserTab, css }
import server/scenarios { day, move_clock }
import ./main { play }
import ./village { busy_village, village }

fn answer(tab: BrowserTab, label: Str) { tab.click(css(".confirm button", text: label)) }

test "a grower's turns are grouped by where they stand, from all their gardens"
    with scenarios, test_tabs {
  play(() => {
    circle = busy_village()
    tab = circle.ines.open_tab("/turns")
    expect tab.texts(css("section h2")) == ["Not granted", "Waiting for the steward", "Past turns"]
    expect tab.texts(css(".turn h3")) == ["Penca de Chaves", "Penca de Chaves", "Pigarro"]
    expect tab.texts(css(".turn .badge")) == ["Clashes", "Proposed", "Given back"]
    expect tab.texts(css(".clashes p")) == [
      "Would cross with Couve-galega in Lameiro (Rui), Apr 15 – Apr 30. That turn is already confirmed.",
    ]
    expect circle.steward.open_tab("/turns")
      .is_visible("You can ask for a turn once a steward has listed you in a garden.")
  })
}

test "a request with several clashes shows them all, each with its reason"
    with scenarios, test_tabs {
  play(() => {
    circle = village()
    _ = circle.ask("Tronchuda", "Eira", "03-20", "04-01")
    circle.confirm(2027)
    _ = circle.ask("Tronchuda", "Eira", "04-10", "04-15")
    _ = circle.ask("Couve-galega", "Lameiro", "04-01", "05-31")
    _ = circle.ask("Tronchuda", "Socalcos", "05-31", "06-10")
    _ = circle.ask("Penca de Chaves", "Socalcos", "05-01", "05-10")
    tab = circle.rui.open_tab(each("/turns", "/proposal"))
    expect tab.texts(css(".clashes p")) == [
      "Would cross with Tronchuda in Eira (Ana), Apr 1. That turn is already confirmed.",
      "Would cross with Penca de Chaves in Socalcos (Ines), May 1 – May 10. Its seed is older, from 2019.",
      "Would cross with Tronchuda in Eira (Ana), Apr 10 – Apr 15. Its seed is as old, and it asked first.",
      "Would cross with Tronchuda in Socalcos (Ines), May 31. It comes later in line, and has those days only because of another clash.",
    ]
  })
}

test "a turn that's given back, though the reply is lost, goes to the next in line"
    with scenarios, test_tabs {
  play(() => {
    circle = village()
    _ = circle.ask("Couve-galega", "Eira", "04-01", "04-30")
    circle.confirm(2027)
    penca = circle.ask("Penca de Chaves", "Lameiro", "04-01", "04-30")
    tab = circle.ana.open_tab("/turns")
    expect tab.texts(css(".turn .row > *")) == ["Give back"]
    tab.click("Give back")
    tab.set_network(:lost_reply(1))
    answer(tab, "Give back")
    expect test_tabs.becomes_true(10s, () => tab.is_visible("The turn has been given back."))
    expect tab.is_visible("Given back") and circle.turn(penca).status is :proposed
  })
}

test "a request that has been confirmed meanwhile isn't withdrawn" with scenarios, test_tabs {
  play(() => {
    circle = village()
    id = circle.ask("Couve-galega", "Eira", "04-01", "04-30")
    tab = circle.ana.open_tab("/turns")
    tab.click("Withdraw")
    circle.confirm(2027)
    answer(tab, "Withdraw")
    expect circle.turn(id).status is :confirmed and tab.is_visible("Confirmed")
  })
}

test "a steward declines a request, and its grower sees that and clears it"
    with scenarios, test_tabs {
  play(() => {
    circle = village()
    _ = circle.ask("Couve-galega", "Eira", "04-01", "04-30")
    neighbor = circle.rui.open_tab("/")
    neighbor.click(css(".turn-line"))
    expect neighbor.count(css(".turn button")) == 0

    office = circle.steward.open_tab("/")
    office.click(css(".turn-line"))
    office.click("Decline")
    answer(office, "Decline")
    tab = circle.ana.open_tab("/turns")
    expect tab.is_visible("A steward has declined this request.")
    tab.click("Withdraw")
    answer(tab, "Withdraw")
    expect tab.is_visible("You haven't asked for a turn yet.")
  })
}

test "a request that nobody confirmed in time says so" with scenarios, test_tabs {
  play(() => {
    circle = village()
    _ = circle.ask("Couve-galega", "Eira", "03-01", "04-30")
    move_clock(day)
    expect circle.ana.open_tab("/turns").is_visible("Its first day passed before it was confirmed.")
  })
}
