import calls { Edit }
import test_tabs { css }
import server/scenarios { kill, start }
import ./main { play }
import ./reports
import ./scenes { april_turn, both_harvested, reported, waiting_correction }
import ./seasons
import ./turns
import ./varieties { VarietyDetails }
import ./village { Village, days, no_seed, seed, two_gardens }
import ./corrections

fn crossings(circle: Village, id: Str) -> List<(Text, Period)> {
  circle.turn(id).crossings.map(it => ("{it.variety} in {it.garden}", it.days))
}

// ## Crossing

test "two turns have crossed from the first day that they share" with scenarios {
  play(() => {
    var (circle, penca, galega) = waiting_correction(:far_apart)
    circle.go_to("04-14")
    expect crossings(circle, penca).is_empty() and crossings(circle, galega).is_empty()
    for (this_day, last) in [("04-15", "04-15"), ("07-10", "04-30")] {
      circle.go_to(this_day)
      expect crossings(circle, penca) == [("Galega in Lameiro", days("04-15", last))]
      expect crossings(circle, galega) == [("Penca in Eira", days("04-15", last))]
    }
  })
}

test "a turn that's given back in flower crosses only on the days that it kept" with scenarios {
  play(() => {
    var (circle, penca, galega) = waiting_correction(:far_apart)
    this_day = each("04-14", "04-15")
    circle.go_to(this_day)
    circle.ana.send(Server.turns.give_back(circle.seen(penca)))
    circle.go_to("07-10")
    shared: List<Period> = if this_day == "04-15" { [days("04-15", "04-15")] } else { [] }
    for id in [penca, galega] { expect crossings(circle, id).map(it => it.1) == shared }
  })
}

test "a turn that never flowered crosses with nothing" with scenarios {
  play(() => {
    var (circle, penca, galega) = waiting_correction(:far_apart)
    circle.rui.send(Server.turns.give_back(circle.seen(galega)))
    lapsed = circle.ask("Galega", "Lameiro", "04-01", "04-30")
    circle.go_to("07-10")
    for id in [penca, galega, lapsed] { expect crossings(circle, id).is_empty() }
  })
}

test "a species that's waiting makes turns crossed, until it's dropped" with scenarios {
  play(() => {
    var (circle, penca, _) = waiting_correction(:nabo_as_turnip)
    circle.go_to("04-20")
    expect crossings(circle, penca) == [("Nabo in Lameiro", days("04-15", "04-20"))]
    circle.set_species("Nabo", "Turnips")
    expect crossings(circle, penca).is_empty()
  })
}

test "a turn names each that it crossed with, even in a past year, and not its own variety"
    with scenarios {
  play(() => {
    var circle = two_gardens(are_close: false)
    penca = circle.grant("Penca", "Eira", "04-01", "04-30")
    _ = circle.grant("Galega", "Lameiro", "03-20", "04-01")
    _ = circle.grant("Penca", "Lameiro", "04-10", "04-20")
    _ = circle.grant("Galega", "Lameiro", "04-25", "05-15")
    circle.go_to("2029-01-01")
    circle.set_close("Eira", "Lameiro")
    expect crossings(circle, penca).map(it => it.1)
      == [days("04-01", "04-01"), days("04-25", "04-30")]
  })
}

test "a turn says that it has crossed wherever it's shown" with scenarios, test_tabs {
  play(() => {
    var (circle, _, _) = waiting_correction(:far_apart)
    circle.go_to("04-20")
    both: List<Text> = [
      "Crossed with Galega in Lameiro, Apr 15 – Apr 20.",
      "Crossed with Penca in Eira, Apr 15 – Apr 20.",
    ]
    tab = circle.ana.open_tab("/")
    expect tab.texts(css(".turn-line .crossed")) == both
    expect tab.texts(css(".correction .crossed")) == both
    tab.click(css(".turn-line", showing: "Lameiro · In flower"))
    expect tab.texts(css(".crossings p")) == [both[1]]
    tab.visit("/turns")
    expect tab.texts(css(".crossings p")) == [both[0]]
    tab.visit("/seeds")
    expect tab.texts(css(".next-turn .crossed")) == both
    tab.visit("/turns/new")
    tab.type("Variety", "Penca (seed from 2019)")
    expect tab.texts(css(".chart .crossed")) == both
  })
}

// ## The last harvest

fn years(circle: Village) -> List<Int> {
  ["Penca", "Galega"].map(it => circle.variety(it).last_harvest)
}

fn verdict(circle: Village, id: Str) -> Verdict? { circle.turn(id).report?.verdict }

test "a harvest counts once it's accepted, and a restart changes nothing" with scenarios {
  play(() => {
    (circle, penca) = reported()
    waiting = circle.variety("Penca")
    expect waiting.last_harvest == 2019 and waiting.flowered_in == 2027
    expect verdict(circle, penca) == :not_accepted

    circle.accept(penca)
    if each(false, true) {
      kill()
      start([])
    }

    listed = circle.variety("Penca")
    expect listed.last_harvest == 2027 and listed.seed_age == 0 and listed.flowered_in is none
    expect listed.details.harvest_year == 2019 and circle.turn(penca).crop.harvest_year == 2027
    expect verdict(circle, penca) == :counts
    expect circle.ana.send(Server.varieties.list()).map(it => it.last_harvest)
      == [2022, 2023, 2024, 2027]
  })
}

test "accepting and reopening change the proposal at once" with scenarios {
  play(() => {
    (circle, reported_id) = reported()
    penca = circle.ask("Penca", "Eira", "2028-04-01", "2028-04-30")
    galega = circle.ask("Galega", "Lameiro", "2028-04-01", "2028-04-30")
    earlier = circle.proposal(2028)
    expect earlier.value.map(it => it.id) == [penca]

    circle.accept(reported_id)
    expect circle.turn(galega).status is :proposed
    expect circle.reasons(penca) == [(galega, :older_seed)]
    expect circle.steward.send(Server.seasons.confirm(2028, earlier)) fails e
      and e.message.contains("The proposal has changed")

    circle.reopen(reported_id)
    expect years(circle) == [2019, 2024] and circle.turn(penca).status is :proposed
  })
}

test "a turn that was confirmed on older seed stays when a harvest is accepted" with scenarios {
  play(() => {
    (circle, reported_id) = reported()
    penca = circle.ask("Penca", "Eira", "2028-04-01", "2028-04-30")
    galega = circle.ask("Galega", "Lameiro", "2028-04-01", "2028-04-30")
    circle.confirm(2028)
    terms = circle.turn(penca).terms
    circle.accept(reported_id)
    expect circle.turn(penca).terms == terms and circle.reasons(galega) == [(penca, :confirmed)]
  })
}

test "requests keep their order of asking when a harvest makes their seed as old" with scenarios {
  play(() => {
    (circle, reported_id) = reported()
    circle.edit_variety("Galega", was => VarietyDetails { ..was, harvest_year: 2027 })
    varieties = each(["Penca", "Galega"], ["Galega", "Penca"])
    ids = varieties.map(it => circle.ask(it, "Eira", "2028-04-01", "2028-04-30"))
    circle.accept(reported_id)
    expect circle.reasons(ids[1]) == [(ids[0], :asked_first)]
  })
}

test "an accepted report of no seed ends the mark, and leaves the year" with scenarios {
  play(() => {
    (circle, penca) = reported()
    _ = circle.ana.send(Server.reports.update(penca, Edit.of(seed(120, "07-05"), no_seed)))
    circle.accept(penca)
    expect years(circle) == [2019, 2024] and circle.variety("Penca").flowered_in is none
    expect verdict(circle, penca) == :no_seed
  })
}

test "a turn that's given back marks its variety as having flowered, if it had" with scenarios {
  play(() => {
    var circle = two_gardens()
    ids = ["Penca", "Nabo"].map(it => circle.grant(it, "Eira", "03-02", "03-30"))
    for id in ids {
      circle.ana.send(Server.turns.give_back(circle.seen(id)))
      circle.pass_days(1)
    }

    expect ["Penca", "Nabo"].map(it => circle.variety(it).flowered_in) == [none, some(2027)]
  })
}

test "crossed seed can be reported and accepted, and doesn't count" with scenarios {
  play(() => {
    var (circle, penca, galega) = waiting_correction(:far_apart)
    given_back_on = each("never", "04-14", "04-15")
    if given_back_on != "never" {
      circle.go_to(given_back_on)
      circle.ana.send(Server.turns.give_back(circle.seen(penca)))
      circle.pass_days(1)
      expect circle.turn(penca).report_actions == [:make]
    }

    circle.go_to("07-10")
    for id in [penca, galega] { circle.harvest(id, "07-05") }
    if given_back_on == "04-14" {
      expect years(circle) == [2027, 2027]
    } else {
      expect years(circle) == [2019, 2024] and verdict(circle, galega) == :crossed
    }
  })
}

test "a correction stops harvests counting, until it's undone" with scenarios {
  play(() => {
    (circle, penca, _) = both_harvested(two_gardens(are_close: false))
    expect years(circle) == [2027, 2027]
    circle.edit_variety("Penca", was => VarietyDetails { ..was, note: "From Chaves" })
    circle.set_close("Eira", "Lameiro")
    expect circle.ana.send(Server.corrections.list()).is_empty()
    expect years(circle) == [2019, 2024] and verdict(circle, penca) == :crossed
    circle.set_close("Eira", "Lameiro", false)
    expect years(circle) == [2027, 2027] and crossings(circle, penca).is_empty()
  })
}

test "another turn's harvest still counts when one has crossed" with scenarios {
  play(() => {
    apart = two_gardens(are_close: false)
    march = apart.grant("Penca", "Eira", "03-01", "03-20")
    (circle, april, _) = both_harvested(apart)
    circle.harvest(march, "06-01")
    circle.set_close("Eira", "Lameiro")
    expect years(circle) == [2027, 2024]
    expect verdict(circle, april) == :crossed and verdict(circle, march) == :counts
  })
}

test "the year is that of the harvest day, and the typed one is kept apart" with scenarios {
  play(() => {
    var circle = two_gardens()
    penca = circle.grant("Penca", "Eira", "11-01", "12-15")
    circle.go_to("2028-02-01")
    circle.steward.send(Server.reports.add(penca, seed(120, "2028-01-20")))
    circle.accept(penca)
    expect years(circle) == [2028, 2024]
    circle.edit_variety("Penca", was => VarietyDetails { ..was, harvest_year: 2021 })
    expect years(circle) == [2028, 2024]
    circle.reopen(penca)
    expect years(circle) == [2021, 2024]
  })
}

test "a typed year that's later than a harvest stands" with scenarios {
  play(() => {
    var (circle, penca) = april_turn(this_day: "07-10")
    circle.go_to("2028-02-01")
    circle.edit_variety("Penca", was => VarietyDetails { ..was, harvest_year: 2028 })
    circle.harvest(penca, "07-05")
    expect years(circle) == [2028, 2024]
  })
}

test "every grower can open a variety's reports, and a steward can reopen one there"
    with scenarios, test_tabs {
  play(() => {
    apart = two_gardens(are_close: false)
    march = apart.grant("Penca", "Eira", "03-01", "03-20")
    _ = apart.grant("Penca", "Eira", "06-01", "06-20")
    (circle, _, _) = both_harvested(apart)
    circle.harvest(march, "06-01")
    circle.set_close("Eira", "Lameiro")

    tab = circle.ines.open_tab("/seeds")
    expect tab.texts(test_tabs.in_row("Penca", css("td")))
      == ["Penca", "Cabbages", "2027", "Fresh", "None"]
    tab.click("Penca")
    expect tab.texts(
      css(".when strong, .when strong + span, .crossings p, .outcome strong, .verdict")
    )
      == [
        "Apr 1 – Apr 30, 2027",
        "Eira (Ana)",
        "Crossed with Galega in Lameiro, Apr 15 – Apr 30.",
        "120 g of seed, harvested on Jul 5, 2027",
        "It doesn't count, since the turn has crossed.",
        "Mar 1 – Mar 20, 2027",
        "Eira (Ana)",
        "120 g of seed, harvested on Jun 1, 2027",
        "This harvest counts.",
      ]
    expect tab.count(css(".turn button")) == 0
    tab.visit("/seeds/{circle.id("Nabo")}")
    expect tab.is_visible("None of its turns has a report yet.")

    office = circle.steward.open_tab("/seeds/{circle.id("Penca")}")
    office.click(css("li:last-child .report button", text: "Reopen"))
    expect office.has_text(css("hgroup"), "Its last harvest is 2019.")
  })
}

test "the forms show the last harvest, and the variety's saves only the typed year"
    with scenarios, test_tabs {
  play(() => {
    (circle, penca) = reported()
    circle.accept(penca)
    expect circle.ana.open_tab("/turns/new")
      .texts(css("optgroup option"))
      .has("Penca (seed from 2027)")
    office = circle.steward.open_tab("/seeds")
    office.click("Edit Penca")
    expect office.value("Year of the last harvest") == "2019"
    expect office.is_visible("With the reports that count, its last harvest is 2027.")
    office.type("Where it came from (optional)", "Chaves")
    office.click("Save")
    circle.reopen(penca)
    expect years(circle) == [2019, 2024]
  })
}
