import calls { CallError }
import test_tabs { BrowserTab, becomes_true, css }
import server/scenarios { TestClient, checkpoint, day, kill, move_clock, start, wait }
import ./corrections
import ./helpers { mails_to }
import ./main { play }
import ./reports
import ./scenes { Mistake, april_turn, correct }
import ./seasons
import ./state { HarvestYear }
import ./varieties { VarietyDetails }
import ./village { Village, date, days, no_seed, two_gardens }

// Also checks that the turn stays as it was.
fn refusal(circle: Village, who: TestClient, id: Str, last: Str) -> Text {
  was = circle.turn(id)
  who.send(Server.lengthening.lengthen(circle.seen(id), date(last))) catch CallError(error) {
    expect circle.turn(id) == was
    return error.message
  }

  "It was accepted."
}

const too_far = "A turn can't go more than 21 days past the last day that was confirmed."

test "it takes effect at once, with no steward and no mail, and outlasts a restart" with scenarios {
  play(() => {
    var (circle, penca) = april_turn(this_day: "04-28")
    since = checkpoint()
    circle.lengthen(penca, "05-10")
    wait(20s)
    if each(false, true) {
      kill()
      start([])
    }

    shown = circle.rui.send(Server.seasons.show(2027)).turns
    expect shown.map(it => (it.crop.id, it.crop.period)) == [(penca, days("04-01", "05-10"))]
    expect shown[0].lengthened_from == date("04-30")
    expect circle.steward.send(Server.seasons.proposals()).is_empty()
    circle.go_to("05-10")
    expect circle.turn(penca).status is :flowering
    circle.go_to("05-11")
    expect circle.turn(penca).status is :over and since.outgoing_calls("MAIL").is_empty()
  })
}

test "only its growers lengthen it, to a later day, and by at most 21" with scenarios {
  play(() => {
    (circle, penca) = april_turn(this_day: "04-28")
    for other in [circle.rui, circle.steward] {
      expect refusal(circle, other, penca, "05-10") == "Only that garden's growers can do this."
    }

    for last in ["0001-01-01", "04-29", "04-30"] {
      expect refusal(circle, circle.ana, penca, last) == "Choose a day after the turn's last day."
    }

    for last in ["05-22", "9999-12-31"] {
      expect refusal(circle, circle.ana, penca, last) == too_far
    }

    circle.lengthen(penca, "05-21")
    expect circle.turn(penca).crop.period == days("04-01", "05-21")
  })
}

test "it's lengthened from its first day through its last" with scenarios {
  play(() => {
    (this_day, answer) = each(
      ("03-31", "A turn can only be lengthened once it's in flower."),
      ("04-01", "It was accepted."),
      ("04-30", "It was accepted."),
      ("05-01", "That turn is over."),
    )

    (circle, penca) = april_turn(this_day)
    expect refusal(circle, circle.ana, penca, "05-10") == answer
  })
}

test "a request can't be lengthened, and nor can a turn that's given back" with scenarios {
  play(() => {
    (circle, penca) = april_turn(this_day: "04-20")
    circle.ana.send(Server.turns.give_back(circle.seen(penca)))
    expect refusal(circle, circle.ana, penca, "05-10") == "That turn has been given back."
    nabo = circle.ask("Nabo", "Eira", "04-20", "04-30")
    expect refusal(circle, circle.ana, nabo, "05-10") == "That request hasn't been confirmed."
  })
}

test "the 21 days are counted from what was confirmed" with scenarios {
  play(() => {
    var (circle, penca) = april_turn(this_day: "04-28")
    circle.lengthen(penca, "05-10")
    circle.go_to("05-09")
    expect refusal(circle, circle.ana, penca, "05-22") == too_far
    circle.lengthen(penca, "05-21")
    turn = circle.turn(penca)
    expect turn.crop.period == days("04-01", "05-21") and turn.lengthened_from == date("04-30")
  })
}

test "reporting and the reminder go by the new last day" with scenarios {
  play(() => {
    var (circle, penca) = april_turn(this_day: "04-28")
    since = checkpoint()
    circle.lengthen(penca, "05-10")
    circle.go_to("05-10")
    expect circle.ana.send(Server.reports.add(penca, no_seed)) fails e and e.kind is :invalid
    circle.go_to("05-11")
    circle.ana.send(Server.reports.add(penca, no_seed))
    circle.ana.send(Server.reports.withdraw(circle.seen_report(penca)))
    for (this_day, count) in [("06-29", 0), ("07-08", 0), ("07-09", 1)] {
      circle.go_to(this_day)
      wait(20s)
      expect mails_to("ana", since).size == count
    }
  })
}

test "given back, it keeps its days up to that one, and no longer says that it was lengthened"
    with scenarios {
  play(() => {
    var (circle, penca) = april_turn(this_day: "04-28")
    circle.set_growers("Eira", ["ana", "ines"])
    circle.lengthen(penca, "05-10")
    (given_back_on, since) = (each("05-05", "04-29"), checkpoint())
    circle.go_to(given_back_on)
    circle.ana.send(Server.turns.give_back(circle.seen(penca)))
    turn = circle.turn(penca)
    expect turn.crop.period == days("04-01", given_back_on) and turn.lengthened_from is none
    expect turn.report_actions.is_empty()
    wait(20s)
    expect mails_to("ines", since)[0][0]
      == "Devolvido / Given back: Penca, Eira, 2027-04-01 – 2027-05-10"
    circle.pass_days(1)
    circle.ana.send(Server.reports.add(penca, no_seed))
  })
}

test "it's refused if the turn has changed since it was seen" with scenarios {
  play(() => {
    (circle, penca) = april_turn(this_day: "04-28")
    stale = circle.seen(penca)
    circle.lengthen(penca, "05-10")
    expect circle.ana.send(Server.lengthening.lengthen(stale, date("05-15"))) fails e
      and e.code == "changed_elsewhere"
    expect circle.turn(penca).crop.period == days("04-01", "05-10")
  })
}

test "it can run into the next year" with scenarios {
  play(() => {
    var circle = two_gardens()
    penca = circle.grant("Penca", "Eira", "12-01", "12-25")
    circle.go_to("12-20")
    circle.lengthen(penca, "2028-01-10")
    for year in [2027, 2028] {
      expect circle.rui.send(Server.seasons.show(year)).turns.map(it => it.crop.period)
        == [days("12-01", "2028-01-10")]
    }
  })
}

test "it still lasts at most 366 days" with scenarios {
  play(() => {
    var circle = two_gardens()
    penca = circle.grant("Penca", "Eira", "04-01", "2028-03-31")
    nabo = circle.grant("Nabo", "Eira", "04-01", "2028-03-30")
    circle.go_to("12-20")
    expect refusal(circle, circle.ana, penca, "2028-04-01") == "A turn can't last more than a year."
    circle.lengthen(nabo, "2028-03-31")
  })
}

// ## Other turns

fn would_cross(from: Str, variety: Str, garden: Str) -> Text {
  "From 2027-{from} it would cross with {variety} in {garden}, which has a confirmed turn."
}

test "it stops short of the first confirmed turn that it would cross with" with scenarios {
  play(() => {
    (circle, penca) = april_turn(this_day: "04-28")
    garden = each("Eira", "Lameiro")
    _ = circle.grant("Galega", "Lameiro", "05-15", "05-31")
    _ = circle.grant("Galega", garden, "05-10", "05-11")
    _ = circle.grant("Penca", "Lameiro", "05-01", "05-09")
    _ = circle.grant("Nabo", "Eira", "05-01", "05-31")
    for last in ["05-10", "05-21"] {
      expect refusal(circle, circle.ana, penca, last) == would_cross("05-10", "Galega", garden)
    }

    circle.lengthen(penca, "05-09")
  })
}

test "a correction that's waiting keeps it from the other turn's later days, and from no others"
    with scenarios {
  play(() => {
    mistake = each(Mistake.all)
    (circle, penca) = april_turn(this_day: "04-28", are_close: mistake is not :far_apart)
    other = circle.grant(mistake.rival, "Lameiro", "04-28", "05-01")
    correct(circle, mistake)
    expect refusal(circle, circle.ana, penca, "05-01")
      == would_cross("05-01", mistake.rival, "Lameiro")

    circle.lengthen(other, "05-10")
    expect circle.turn(other).crossings.map(it => it.turn_id) == [penca]
    expect circle.rui.send(Server.corrections.list()).size == 1
  })
}

fn would_take(from: Str, variety: Str, garden: Str) -> Text {
  "From {date(from)} it would cross with {variety} in {garden}, which is proposed and has older seed."
}

test "it stops short of a proposed request whose seed is older" with scenarios {
  play(() => {
    (circle, galega) = april_turn(this_day: "04-28", variety: "Galega")
    penca = circle.ask("Penca", "Lameiro", "05-06", "05-30")
    for last in ["05-10", "05-06"] {
      expect refusal(circle, circle.ana, galega, last) == would_take("05-06", "Penca", "Lameiro")
    }

    circle.lengthen(galega, "05-05")
    expect circle.turn(penca).status is :proposed
    circle.confirm(2027)
    expect circle.turn(penca).status is :confirmed
  })
}

test "that request can be in the next season" with scenarios {
  play(() => {
    var circle = two_gardens()
    galega = circle.grant("Galega", "Eira", "12-01", "12-25")
    _ = circle.ask("Penca", "Lameiro", "2028-01-05", "2028-01-31")
    circle.go_to("12-20")
    expect refusal(circle, circle.ana, galega, "2028-01-10")
      == would_take("2028-01-05", "Penca", "Lameiro")
  })
}

test "the refusal names the earliest day, whether that's confirmed or proposed" with scenarios {
  play(() => {
    (circle, galega) = april_turn(this_day: "04-28", variety: "Galega")
    (asked_from, why) = each(
      ("05-09", would_take("05-09", "Penca", "Eira")),
      ("05-10", would_cross("05-10", "Penca", "Lameiro")),
      ("05-11", would_cross("05-10", "Penca", "Lameiro")),
    )

    _ = circle.grant("Penca", "Lameiro", "05-10", "05-30")
    _ = circle.ask("Penca", "Eira", asked_from, "05-30")
    expect refusal(circle, circle.ana, galega, "05-15") == why
  })
}

test "a request for the added days then clashes, if its seed is as old or newer" with scenarios {
  play(() => {
    (circle, galega) = april_turn(this_day: "04-28", variety: "Galega")
    harvest_year: HarvestYear = each(2024, 2025)
    circle.edit_variety("Penca", was => VarietyDetails { ..was, harvest_year })
    penca = circle.ask("Penca", "Lameiro", "05-06", "05-30")
    (proposal, since) = (circle.proposal(2027), checkpoint())
    circle.lengthen(galega, "05-10")
    expect circle.reasons(penca) == [(galega, :confirmed)]
    expect circle.steward.send(Server.seasons.confirm(2027, proposal)) fails e
      and e.code == "changed_elsewhere"
    wait(20s)
    expect since.outgoing_calls("MAIL").is_empty()
  })
}

test "older seed that already clashes doesn't stop it" with scenarios {
  play(() => {
    (circle, galega) = april_turn(this_day: "04-28", variety: "Galega")
    later = circle.grant("Galega", "Lameiro", "05-25", "05-31")
    penca = circle.ask("Penca", "Lameiro", "05-06", "05-30")
    circle.lengthen(galega, "05-10")
    expect circle.reasons(penca) == [(galega, :confirmed), (later, :confirmed)]
  })
}

test "older seed no longer stops it once a harvest has made that seed younger" with scenarios {
  play(() => {
    var circle = two_gardens()
    march = circle.grant("Penca", "Lameiro", "03-01", "03-10")
    galega = circle.grant("Galega", "Eira", "04-01", "04-30")
    penca = circle.ask("Penca", "Lameiro", "05-06", "05-30")
    circle.go_to("04-28")
    expect refusal(circle, circle.ana, galega, "05-10") == would_take("05-06", "Penca", "Lameiro")
    circle.harvest(march, "04-20")
    circle.lengthen(galega, "05-10")
    expect circle.turn(galega).crop.period == days("04-01", "05-10")
    expect circle.turn(penca).status is :clashing
  })
}

// ## The page

fn save(tab: BrowserTab, last: Str) {
  tab.type("New last day", "{date(last)}")
  tab.click("Save")
}

fn open_card(who: TestClient) -> BrowserTab {
  tab = who.open_tab("/")
  tab.click(css(".turn-line"))
  tab
}

test "a grower lengthens it from its card, which tells everyone until it's given back"
    with scenarios, test_tabs {
  play(() => {
    (circle, penca) = april_turn(this_day: "04-28")
    others = [open_card(circle.rui), open_card(circle.steward)]
    tab = if each(false, true) { open_card(circle.ana) } else { circle.ana.open_tab("/turns") }
    expect not tab.has_text(css(".turn"), "Lengthened")
    for (last, shown) in [("05-10", "May 10"), ("05-21", "May 21")] {
      tab.click("Still flowering")
      expect tab.is_visible("At most 21 days past Apr 30, the last day that was confirmed.")
      save(tab, last)
      expect tab.count(css("form")) == 0 and tab.is_visible("Lengthened from Apr 30")
      for other in others {
        expect becomes_true(10s, () => other.texts(css(".dates")) == ["Apr 1 – {shown}"])
        expect other.is_visible("Lengthened from Apr 30")
          and not other.is_visible("Still flowering")
      }
    }

    circle.ana.send(Server.turns.give_back(circle.seen(penca)))
    expect becomes_true(10s, () => tab.texts(css(".turn .badge")) == ["Given back"])
    expect not tab.has_text(css(".turn"), "Lengthened") and not tab.is_visible("Still flowering")
  })
}

test "the form says why a day is refused, and a lost reply does no harm" with scenarios, test_tabs {
  play(() => {
    (circle, penca) = april_turn(this_day: "04-28")
    _ = circle.grant("Galega", "Lameiro", "05-10", "05-31")
    tab = circle.ana.open_tab("/turns")
    tab.click("Still flowering")
    for (last, why) in [
      ("04-29", "Choose a day after the turn's last day."),
      ("04-30", "Choose a day after the turn's last day."),
      ("05-22", too_far),
      ("05-10", "From May 10 it would cross with Galega in Lameiro, which has a confirmed turn."),
    ] {
      save(tab, last)
      expect tab.texts(css(".field-error")) == [why]
    }

    tab.set_network(:lost_reply(1))
    save(tab, "05-09")
    expect becomes_true(10s, () => tab.is_visible("The turn has been lengthened."))
    expect circle.turn(penca).crop.period == days("04-01", "05-09")
  })
}

test "a form that's open on a second device is refused, whether or not it has heard of the change"
    with scenarios, test_tabs {
  play(() => {
    (circle, penca) = april_turn(this_day: "04-28")
    (one, other) = (circle.ana.open_tab("/turns"), circle.ana.open_tab("/turns", browser: "phone"))
    for tab in [one, other] { tab.click("Still flowering") }
    has_heard = each(false, true)
    if not has_heard { other.set_network(:offline) }
    save(one, "05-10")
    wait(10s)
    expect other.is_visible("Eira, Apr 1 – {if has_heard { "May 10" } else { "Apr 30" }}, 2027")
    save(other, "05-15")
    other.set_network(:ok)
    expect becomes_true(20s, () => other.has_text(css("dialog"), "has changed since"))
    expect circle.turn(penca).crop.period == days("04-01", "05-10")
  })
}

test "a form that's left open past the last day says why it's refused" with scenarios, test_tabs {
  play(() => {
    (circle, _) = april_turn(this_day: "04-30")
    tab = if each(false, true) { open_card(circle.ana) } else { circle.ana.open_tab("/turns") }
    tab.click("Still flowering")
    tab.set_network(:offline)
    move_clock(day)
    save(tab, "05-10")
    tab.set_network(:ok)
    expect becomes_true(20s, () => tab.has_text(css("body"), "That turn is over."))
  })
}

test "the form names a proposed request, and writes its day as it does the others"
    with scenarios, test_tabs {
  play(() => {
    (circle, _) = april_turn(this_day: "04-28", variety: "Galega")
    _ = circle.ask("Penca", "Lameiro", "05-06", "05-30")
    tab = circle.ana.open_tab("/turns")
    tab.click("Still flowering")
    save(tab, "05-10")
    expect tab.texts(css(".field-error"))
      == ["From May 6 it would cross with Penca in Lameiro, which is proposed and has older seed."]
    phone = circle.ana.open_tab("/turns?lang=pt", browser: "phone")
    phone.click("Ainda em flor")
    phone.type("Novo último dia", "2027-05-10")
    phone.click("Guardar")
    expect phone.texts(css("dialog small.muted"))
      == ["No máximo 21 dias depois de 30 de abr., o último dia que foi confirmado."]
    expect phone.texts(css(".field-error")) == [
      "A partir de 6 de mai. cruzaria com Penca em Lameiro, cujo pedido está proposto e tem semente mais antiga.",
    ]
  })
}

test "a date in a variety's name is left as it is" with scenarios, test_tabs {
  play(() => {
    (circle, _) = april_turn(this_day: "04-28", variety: "Galega")
    circle.edit_variety("Penca", was => VarietyDetails { ..was, name: "Penca 2019-08-15" })
    _ = circle.ask("Penca", "Lameiro", "05-06", "05-30")
    tab = circle.ana.open_tab("/turns?lang=pt")
    tab.click("Ainda em flor")
    tab.type("Novo último dia", "2027-05-10")
    tab.click("Guardar")
    expect tab.texts(css(".field-error")) == [
      "A partir de 6 de mai. cruzaria com Penca 2019-08-15 em Lameiro, cujo pedido está proposto e tem semente mais antiga.",
    ]
  })
}

test "it's in Portuguese too" with scenarios, test_tabs {
  play(() => {
    (circle, _) = april_turn(this_day: "04-28")
    _ = circle.grant("Galega", "Lameiro", "05-10", "05-31")
    tab = circle.ana.open_tab("/turns?lang=pt")
    tab.click("Ainda em flor")
    tab.type("Novo último dia", "2027-05-10")
    tab.click("Guardar")
    expect tab.texts(css(".field-error"))
      == ["A partir de 10 de mai. cruzaria com Galega em Lameiro, que tem um turno confirmado."]
    tab.type("Novo último dia", "2027-05-09")
    tab.click("Guardar")
    expect tab.has_text(css(".turn"), "Prolongado (terminava a 30")
  })
}
