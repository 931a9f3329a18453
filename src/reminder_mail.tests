import server/scenarios {
  Checkpoint, becomes_true, checkpoint, day, kill, move_clock, set_peer, start, wait,
}
import ./helpers { mails_to }
import ./main { play }
import ./reports
import ./scenes { april_turn }
import ./turns
import ./village { Village, no_seed, seed }

// The ids of the turns whose reminders are queued, if the daily job runs at that moment.
pub fn fall_due(edit db: State, now: Moment) -> List<Text> {
  take_due(edit db, now).map(it => it.0)
}

fn mails_by(edit circle: Village, this_day: Str, since: Checkpoint) -> Int {
  circle.go_to(this_day)
  wait(20s)
  since.outgoing_calls("MAIL").size
}

test "a grower is reminded 60 days after the last day, and never again" with scenarios {
  play(() => {
    var (circle, _) = april_turn()
    since = checkpoint()
    expect mails_by(edit circle, "06-28", since) == 0
    expect mails_by(edit circle, "06-29", since) == 1
    kill()
    start([])
    for later in ["06-29", "06-30", "2028-06-29"] {
      expect mails_by(edit circle, later, since) == 1
    }

    expect mails_to("ana", since) == [
      [
        "Sem relatório / Not reported: Penca, Eira, 2027-04-01 – 2027-04-30",
        "Diga se guardou semente ou não. / Please say whether or not you saved seed.",
        "",
        "https://app.example/turns",
      ],
    ]
  })
}

test "a reminder that fell due while the server was off goes when it starts" with scenarios {
  play(() => {
    var (circle, _) = april_turn()
    since = checkpoint()
    expect mails_by(edit circle, "06-28", since) == 0
    kill()
    move_clock(day * 4)
    start([])
    wait(20s)
    expect mails_to("ana", since).size == 1
  })
}

test "there's none if the turn has a report on that day" with scenarios {
  play(() => {
    var (circle, penca) = april_turn()
    since = checkpoint()
    circle.go_to("06-28")
    circle.ana.send(Server.reports.add(penca, no_seed))
    is_withdrawn = each(false, true)
    if is_withdrawn {
      circle.ana.send(Server.reports.withdraw(circle.seen_report(penca)))
    }

    expect mails_by(edit circle, "06-29", since) == if is_withdrawn { 1 } else { 0 }
  })
}

test "there's none if it's reported while the reminder is held up" with scenarios {
  play(() => {
    var (circle, penca) = april_turn()
    since = checkpoint()
    circle.go_to("06-28")
    set_peer("smtp", :down)
    circle.go_to("06-30")
    circle.ana.send(Server.reports.add(penca, seed(120, "06-30")))
    set_peer("smtp", :ok)
    wait(day, jumps: 20)
    expect mails_to("ana", since).is_empty()
  })
}

test "a turn that's given back has one only if it was in flower, counting from that day"
    with scenarios {
  play(() => {
    var (circle, penca) = april_turn()
    since = checkpoint()
    (given_back_on, count) = each(("03-31", 0), ("04-01", 1))
    circle.go_to(given_back_on)
    circle.ana.send(Server.turns.give_back(circle.seen(penca)))
    expect mails_by(edit circle, "05-30", since) == 0
    for later in ["05-31", "07-10"] { expect mails_by(edit circle, later, since) == count }
  })
}

test "it goes to each who grows in the garden by then" with scenarios {
  play(() => {
    var (circle, _) = april_turn()
    since = checkpoint()
    circle.set_growers("Eira", ["rui", "ines"])
    expect mails_by(edit circle, "06-29", since) == 2
    expect ["rui", "ines"].all(name => mails_to(name, since).size == 1)
  })
}

test "a wrong clock doesn't repeat a reminder, or use up one that it didn't send" with scenarios {
  play(() => {
    var (circle, penca) = april_turn()
    since = checkpoint()
    circle.go_to("05-10")
    circle.ana.send(Server.reports.add(penca, no_seed))
    circle.jolt_clock(366)
    circle.ana.send(Server.reports.withdraw(circle.seen_report(penca)))
    expect mails_by(edit circle, "06-28", since) == 0
    expect mails_by(edit circle, "06-29", since) == 1
    circle.jolt_clock(each(-366, 366))
    expect mails_by(edit circle, "06-30", since) == 1
  })
}

test "whatever fails at that midnight, the reminder goes" with scenarios {
  set_time_limit(2m)
  play(() => {
    var (circle, _) = april_turn()
    since = checkpoint()
    circle.go_to("06-28")
    simulate(() => {
      move_clock(day)
      wait(3s)
    })

    expect becomes_true(30m, () => not mails_to("ana", since).is_empty())
  })
}
