// The server's clock is wrong for a while, and is then put right.
import calls { Seen }
import server/scenarios { checkpoint, day, kill, move_clock, start, wait }
import ./corrections
import ./helpers { mails_to }
import ./main { play }
import ./scenes { Mistake, before_correction, closeness, correct, waiting_correction }
import ./species
import ./state { State, Turn, Variety, close_in_effect }
import ./village { date, days, two_gardens }

test "after a clock that was a year ahead, a season can be confirmed" with scenarios {
  play(() => {
    var (circle, _, _) = waiting_correction(each(Mistake.all))
    circle.jolt_clock(366)
    expect circle.turn(circle.grant("Nabiça", "Eira", "06-01", "06-30")).status is :confirmed
  })
}

test "a correction then waits as before, until its turns no longer cross" with scenarios {
  play(() => {
    mistake = each(Mistake.all)
    var (circle, _, _) = waiting_correction(mistake)
    listed = circle.rui.send(Server.corrections.list())
    expect listed.map(it => it.turns.size) == [2]
    circle.jolt_clock(366)
    expect circle.rui.send(Server.corrections.list()) == listed
    expect closeness(circle) == if mistake is :nabo_as_turnip { "close" } else { "waiting" }
    expect circle.variety("Nabo").species == "Turnips"

    circle.go_to("04-30")
    expect circle.rui.send(Server.corrections.list()).size == 1
    circle.go_to("05-01")
    expect circle.rui.send(Server.corrections.list()).is_empty() and closeness(circle) == "close"
    expect circle.variety("Nabo").species
      == if mistake is :nabo_as_turnip { "Cabbages" } else { "Turnips" }
  })
}

test "it does if the clock was behind, or was put right while the server was off" with scenarios {
  play(() => {
    var (circle, _, _) = waiting_correction(each(Mistake.all))
    (listed, off_by) = (circle.rui.send(Server.corrections.list()), each(-366, 366))
    circle.pass_days(off_by)
    kill()
    move_clock(day * -off_by)
    start([])
    circle.pass_days(0)
    expect circle.rui.send(Server.corrections.list()) == listed
  })
}

test "one that's made while the clock is ahead waits once it's right" with scenarios {
  play(() => {
    mistake = each(Mistake.all)
    var (circle, _, _) = before_correction(mistake)
    circle.pass_days(366)
    correct(circle, mistake)
    expect circle.rui.send(Server.corrections.list()).is_empty()
    circle.pass_days(-366)
    expect circle.rui.send(Server.corrections.list()).map(it => it.turns.size) == [2]
    expect closeness(circle) == if mistake is :nabo_as_turnip { "close" } else { "waiting" }
  })
}

test "one that took effect in its time stays so after a clock that was behind" with scenarios {
  play(() => {
    var (circle, _, _) = waiting_correction(each(Mistake.all))
    circle.go_to("05-02")
    circle.jolt_clock(-20)
    expect circle.rui.send(Server.corrections.list()).is_empty()
  })
}

test "two that hold each other up both wait again" with scenarios {
  play(() => {
    var (circle, _, _) = waiting_correction(:nabo_as_turnip)
    circle.set_species("Penca", "Turnips")
    listed = circle.rui.send(Server.corrections.list())
    circle.jolt_clock(366)
    expect listed.size == 2 and circle.rui.send(Server.corrections.list()) == listed
  })
}

test "a variety doesn't go back to a species in which it would now cross" with scenarios {
  play(() => {
    var (circle, _, _) = waiting_correction(:nabo_as_turnip)
    circle.pass_days(366)
    for variety in ["Nabiça", "Nabo"] {
      _ = circle.grant(variety, "Eira", "2028-04-01", "2028-04-30")
    }

    circle.pass_days(-366)
    expect circle.variety("Nabo").species == "Cabbages" and closeness(circle) == "waiting"
    expect circle.turn(circle.grant("Nabiça", "Eira", "06-01", "06-30")).status is :confirmed
  })
}

test "if its old species has been removed, the gardens' being close waits instead" with scenarios {
  play(() => {
    var circle = two_gardens()
    penca = circle.grant("Penca", "Eira", "04-01", "04-30")
    nabica = circle.grant("Nabiça", "Lameiro", "04-15", "05-15")
    for variety in ["Nabo", "Nabiça"] { circle.set_species(variety, "Cabbages") }
    expect circle.rui.send(Server.corrections.list()).map(it => it.named)
      == [:species("Nabiça", "Brassica oleracea")]
    circle.go_to("2028-03-01")
    turnips = circle.steward.send(Server.species.list()).filter(it => it.id == circle.id("Turnips"))
    circle.steward.send(Server.species.remove(Seen.of(turnips[0])))

    circle.go_to("03-01")
    listed = circle.rui.send(Server.corrections.list())
    expect circle.variety("Nabiça").species == "Cabbages"
    expect listed.map(it => it.named) == [:close("Eira", "Lameiro")]
    expect listed[0].turns.map(it => it.crop.id) == [penca, nabica]
    expect circle.turn(circle.grant("Galega", "Eira", "06-01", "06-30")).status is :confirmed
  })
}

test "a later turn's reminder then goes once, when it's due" with scenarios {
  play(() => {
    var circle = two_gardens()
    circle.jolt_clock(366)
    _ = circle.grant("Nabo", "Eira", "06-01", "06-30")
    since = checkpoint()
    for (this_day, count) in [("08-28", 0), ("08-29", 1), ("2028-03-02", 1)] {
      circle.go_to(this_day)
      wait(20s)
      expect mails_to("ana", since).size == count
    }
  })
}

test "gardens that an earlier release made close too early wait again" {
  var db = State {}
  for (id, garden_id) in [("penca", "eira"), ("galega", "lameiro")] {
    db.varieties.put(id, Variety {
      name: "A cabbage",
      species_id: "kale",
      harvest_year: 2020,
      note: "",
    })

    db.turns.put(id, Turn {
      garden_id,
      variety_id: id,
      period: days("04-01", "04-30"),
      asked_at: Moment.epoch(),
      stage: :confirmed,
    })
  }

  db.neighbors.put(("eira", "lameiro"), close_in_effect)
  (this_day, saved) = each(("04-30", close_and_waiting), ("05-01", close_in_effect))
  undo_early_corrections(edit db, date(this_day))
  expect db.neighbors.all().to_list() == [(("eira", "lameiro"), saved)]
}
