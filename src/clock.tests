// The server's clock is wrong for a while, and is then put right.
import server/scenarios { checkpoint, wait }
import ./corrections { closeness }
import ./main { play }
import ./season_mail { mails_to }
import ./village { Village, two_gardens }

// A correction waits for Penca in Eira and a turn in Lameiro.
fn waiting_correction(is_of_species: Bool) -> Village {
  circle = two_gardens(are_close: is_of_species)
  _ = circle.grant("Penca", "Eira", "04-01", "04-30")
  _ = circle.grant(if is_of_species { "Nabiça" } else { "Galega" }, "Lameiro", "04-15", "05-15")
  if is_of_species {
    circle.set_species("Nabiça", "Cabbages")
  } else {
    circle.set_close("Eira", "Lameiro")
  }

  wait(5s)
  circle
}

test "after a clock that was a year ahead, a season can be confirmed" with scenarios {
  play(() => {
    var circle = waiting_correction(each(false, true))
    circle.jolt_clock(366)
    expect circle.turn(circle.grant("Nabo", "Eira", "06-01", "06-30")).status is :confirmed
  })
}

test "a correction then waits as before, until its turns no longer cross" with scenarios {
  play(() => {
    is_of_species = each(false, true)
    var circle = waiting_correction(is_of_species)
    listed = circle.rui.send(Server.corrections.list())
    expect listed.map(it => it.turns.size) == [2]
    circle.jolt_clock(366)
    expect circle.rui.send(Server.corrections.list()) == listed
    expect closeness(circle) == if is_of_species { "close" } else { "waiting" }
    expect circle.variety("Nabiça").species == "Turnips"

    circle.go_to("04-30")
    expect circle.rui.send(Server.corrections.list()).size == 1
    circle.go_to("05-01")
    expect circle.rui.send(Server.corrections.list()).is_empty() and closeness(circle) == "close"
    expect circle.variety("Nabiça").species == if is_of_species { "Cabbages" } else { "Turnips" }
  })
}

test "a later turn's reminder then goes once, when it's due" with scenarios {
  play(() => {
    var circle = two_gardens()
    circle.jolt_clock(366)
    _ = circle.grant("Nabo", "Eira", "06-01", "06-30")
    since = checkpoint()
    for (this_day, count) in [("08-28", 0), ("08-29", 1), ("2028-03-02", 1)] {
      circle.go_to(this_day)
      wait(20s)
      expect mails_to("ana", since).size == count
    }
  })
}
