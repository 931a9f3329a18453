import test_tabs { css }
import server/scenarios { kill, start, wait }
import ./main { play }
import ./scenes { april_turn, reported }
import ./turns
import ./village { no_seed, seed, two_gardens }

test "a turn can be reported from the day after its last" with scenarios {
  play(() => {
    var (circle, penca) = april_turn(this_day: "04-30")
    reporting = Server.reports.add(penca, seed(120, "04-30"))
    expect circle.ana.send(reporting) fails e and e.message.contains("finished flowering")
    expect circle.turn(penca).report_actions.is_empty()
    circle.go_to("05-01")
    expect circle.turn(penca).report_actions == [:make]
    circle.ana.send(reporting)
  })
}

test "a turn that's given back can be reported from the next day, if it was in flower"
    with scenarios {
  play(() => {
    var circle = two_gardens()
    early = circle.grant("Penca", "Eira", "04-01", "04-30")
    late = circle.grant("Nabo", "Eira", "04-01", "04-30")
    lapsed = circle.ask("Nabiça", "Eira", "03-05", "03-10")
    circle.go_to("03-31")
    circle.ana.send(Server.turns.give_back(circle.seen(early)))
    circle.go_to("04-01")
    circle.ana.send(Server.turns.give_back(circle.seen(late)))
    expect circle.ana.send(Server.reports.add(late, no_seed)) fails e and e.kind is :invalid
    circle.go_to("04-02")
    circle.ana.send(Server.reports.add(late, no_seed))
    circle.go_to("07-10")
    for id in [early, lapsed] {
      expect circle.ana.send(Server.reports.add(id, no_seed)) fails e and e.kind is :invalid
    }
  })
}

test "a harvest is from the turn's first day to today" with scenarios {
  play(() => {
    (circle, penca) = april_turn(this_day: "07-10")
    for day in ["03-31", "07-11"] {
      expect circle.ana.send(Server.reports.add(penca, seed(120, day))) fails e
        and e.message.contains("first day and today")
    }

    (first, last) = (seed(1, "04-01"), seed(100_000, "07-10"))
    circle.ana.send(Server.reports.add(penca, first))
    expect circle.ana.send(Server.reports.update(penca, Edit.of(first, seed(1, "07-11")))) fails e
      and e.message.contains("first day and today")
    _ = circle.ana.send(Server.reports.update(penca, Edit.of(first, last)))
    expect circle.turn(penca).report?.filed.details == last
  })
}

test "the server refuses 0 grams and 100,001, whatever the page sends" with scenarios {
  play(() => {
    (circle, penca) = april_turn(this_day: "07-10")
    for (grams, status) in [("0", 400), ("100001", 400), ("100000", 200)] {
      var call = circle.ana.new_call(Server.reports.add(penca, seed(120, "07-05")))
      call.body = call.body.replace(`"grams":120`, "\"grams\":{grams}")
      expect call.send().status() == status
    }
  })
}

test "only its garden's growers or a steward report on a turn, and only once" with scenarios {
  play(() => {
    (circle, penca) = april_turn(this_day: "07-10")
    details = seed(120, "07-05")
    expect circle.rui.send(Server.reports.add(penca, details)) fails e and e.kind is :forbidden
    author = each(circle.ana, circle.steward)
    author.send(Server.reports.add(penca, details))
    expect circle.ana.send(Server.reports.add(penca, no_seed)) fails e
      and e.message == "That turn has already been reported."
    expect circle.rui.send(Server.reports.update(penca, Edit.of(details, no_seed))) fails e
      and e.kind is :forbidden
    withdrawing = Server.reports.withdraw(circle.seen_report(penca))
    expect circle.rui.send(withdrawing) fails e and e.kind is :forbidden
    author.send(withdrawing)
    expect circle.turn(penca).report is none
  })
}

test "only a steward accepts a report, and it then stays until a steward reopens it"
    with scenarios {
  play(() => {
    (circle, penca) = reported()
    expect circle.ana.send(Server.reports.accept(circle.seen_report(penca))) fails e
      and e.kind is :forbidden
    circle.accept(penca)
    kill()
    start([])

    (seen, changing) = (circle.seen_report(penca), Edit.of(seed(120, "07-05"), no_seed))
    expect seen.value == Filed { turn_id: penca, details: seed(120, "07-05"), is_accepted: true }
    for client in [circle.ana, circle.steward] {
      expect client.send(Server.reports.update(penca, changing)) fails e and e.kind is :invalid
      expect client.send(Server.reports.withdraw(seen)) fails e and e.kind is :invalid
    }

    expect circle.ana.send(Server.reports.reopen(seen)) fails e and e.kind is :forbidden
    circle.reopen(penca)
    expect circle.ana.send(Server.reports.update(penca, changing)) == no_seed
  })
}

test "a steward accepts only the report that they saw" with scenarios {
  play(() => {
    (circle, penca) = reported()
    seen = circle.seen_report(penca)
    changed = each(no_seed, ReportDetails { ..seen.value.details, note: "Some was moldy" })
    _ = circle.ana.send(Server.reports.update(penca, Edit.of(seen.value.details, changed)))
    expect circle.steward.send(Server.reports.accept(seen)) fails e
      and e.message.contains("has changed since you saw it")
    circle.accept(penca)
    expect circle.turn(penca).report?.filed
      == Filed { turn_id: penca, details: changed, is_accepted: true }
  })
}

// ## Through the page

test "a grower reports a turn that comes first in their list, changes that, and withdraws it"
    with scenarios, test_tabs {
  play(() => {
    (circle, _) = april_turn(this_day: "07-10")
    _ = circle.ask("Nabo", "Eira", "08-01", "08-30")
    _ = circle.ask("Nabiça", "Eira", "08-01", "08-30")
    tab = circle.ana.open_tab("/turns")
    expect tab.texts(css("section h2")) == ["To report", "Not granted", "Waiting for the steward"]
    tab.click("Report what it gave")
    tab.click("Seed was saved")
    tab.type("Harvest day", "2027-07-11")
    for grams in ["0", "100001"] {
      tab.type("Grams", grams)
      tab.click("Save")
      expect tab.is_visible("Enter whole grams, from 1 to 100,000.")
    }

    tab.type("Grams", "1200")
    tab.click("Save")
    expect tab.is_visible("The harvest has to be between the turn's first day and today.")
    tab.type("Harvest day", "2027-07-05")
    tab.type("Note (optional)", "Dried in the loft")
    tab.click("Save")
    expect tab.texts(css("section h2")) == ["Not granted", "Waiting for the steward", "Past turns"]
    expect tab.texts(css(".outcome > *"))
      == ["1,200 g of seed, harvested on Jul 5, 2027", "Not accepted yet"]
    expect tab.texts(css(".report .note, .verdict"))
      == ["Dried in the loft", "It doesn't count until a steward accepts it."]
    expect tab.texts(css(".report button")) == ["Change", "Withdraw"]

    tab.click("Change")
    expect tab.value("Grams") == "1200"
    tab.click("No usable seed")
    tab.click("Save")
    expect tab.texts(css(".outcome strong, .verdict"))
      == ["No usable seed", "It doesn't count, since there's no seed."]

    tab.click(css(".report button", text: "Withdraw"))
    tab.click(css(".confirm button", text: "Withdraw"))
    expect tab.texts(css("section h2"))[0] == "To report"
  })
}

test "a report isn't made until it says whether there was seed" with scenarios, test_tabs {
  play(() => {
    (circle, penca) = april_turn(this_day: "07-10")
    tab = circle.ana.open_tab("/")
    tab.click(css(".turn-line"))
    tab.click("Report what it gave")
    tab.click("Save")
    expect circle.turn(penca).report is none
    tab.click("No usable seed")
    tab.set_network(:lost_reply(1))
    tab.click("Save")
    expect test_tabs.becomes_true(10s, () => tab.is_visible("The report has been saved."))
    expect circle.turn(penca).report?.filed.details == ReportDetails { outcome: :no_seed }
    expect tab.count(css("form")) == 0
  })
}

test "a grower's form doesn't undo a report that someone else makes meanwhile"
    with scenarios, test_tabs {
  play(() => {
    (circle, penca) = april_turn(this_day: "07-10")
    tab = circle.ana.open_tab("/")
    tab.click(css(".turn-line"))
    tab.click("Report what it gave")
    tab.click("No usable seed")
    circle.steward.send(Server.reports.add(penca, seed(120, "07-05")))
    wait(each(0s, 10s))
    tab.click("Save")
    expect circle.turn(penca).report?.filed.details == seed(120, "07-05")
  })
}

test "a steward's screen has the reports to accept, and the finished turns that have none"
    with scenarios, test_tabs {
  play(() => {
    var circle = two_gardens()
    office = circle.steward.open_tab("/")
    office.click("Reports")
    expect office.texts(css(".empty"))
      == ["No reports are waiting.", "Every finished turn has a report."]

    accepted = circle.grant("Galega", "Lameiro", "03-01", "03-10")
    penca = circle.grant("Penca", "Eira", "04-01", "04-30")
    _ = circle.grant("Nabo", "Lameiro", "05-01", "05-30")
    _ = circle.grant("Nabiça", "Eira", "07-01", "07-10")
    circle.go_to("07-10")
    circle.harvest(accepted, "06-01")
    circle.ana.send(Server.reports.add(penca, seed(120, "07-05")))
    tab = circle.steward.open_tab("/reports")
    expect tab.texts(css("h2, .turn h3")) == ["To accept (1)", "Penca", "No report yet (1)", "Nabo"]

    tab.click("Accept")
    tab.click("Report what it gave")
    tab.click("No usable seed")
    tab.click("Save")
    expect tab.texts(css("h2, .turn h3")) == ["To accept (1)", "Nabo", "No report yet (0)"]
    expect circle.variety("Penca").last_harvest == 2027
    expect not circle.ana.open_tab("/").is_visible("Reports")
    expect circle.ana.send(Server.reports.unsettled()) fails e and e.kind is :forbidden
  })
}

test "a report that changes while it's on the steward's screen isn't accepted unseen"
    with scenarios, test_tabs {
  play(() => {
    (circle, penca) = reported()
    office = circle.steward.open_tab("/reports")
    office.set_network(:late_request(2s))
    office.click("Accept")
    _ = circle.ana.send(Server.reports.update(penca, Edit.of(seed(120, "07-05"), no_seed)))
    wait(10s)
    office.set_network(:ok)
    expect office.has_text(css("body"), "That report has changed since you saw it.")
    expect office.texts(css(".outcome > *")) == ["No usable seed", "Not accepted yet"]
    office.click("Accept")
    expect circle.turn(penca).report?.filed.is_accepted == true
    expect circle.variety("Penca").last_harvest == 2019
  })
}
