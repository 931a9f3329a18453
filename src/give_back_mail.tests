import server/scenarios {
  Behavior, Checkpoint, becomes_true, checkpoint, day, kill, set_peer, set_peer_behavior, start,
  wait,
}
import ./helpers { mails_to }
import ./main { play }
import ./people { id_of }
import ./scenes { april_turn }
import ./turns
import ./village { Village, two_gardens }

test "a grower is told when a steward takes their place and gives their turn back" with scenarios {
  play(() => {
    (circle, penca) = april_turn()
    (seen, since) = (circle.seen(penca), checkpoint())
    circle.set_growers("Eira", ["admin"])
    circle.steward.send(Server.turns.give_back(seen))
    wait(20s)

    expect mails_to("ana", since) == [
      [
        "Devolvido / Given back: Penca, Eira, 2027-04-01 – 2027-04-30",
        "  Por / By: Steward",
        "Já não pode deixar florir esta cultura. / This crop may no longer flower.",
        "",
        "https://app.example/turns",
      ],
    ]
    expect since.outgoing_calls("MAIL").size == 1
  })
}

test "nobody is mailed when a garden's only grower gives a turn back" with scenarios {
  play(() => {
    (circle, penca) = april_turn()
    (seen, since) = (circle.seen(penca), checkpoint())
    circle.ana.send(Server.turns.give_back(seen))
    wait(20s)
    expect since.outgoing_calls("MAIL").is_empty()
  })
}

test "it's those who grow there now or did at the confirmation, once each, and nobody in between"
    with scenarios {
  play(() => {
    circle = two_gardens()
    id = circle.ask("Penca", "Eira", "03-01", "03-30")
    circle.set_growers("Eira", ["rui", "ines"])
    circle.confirm(2027)
    circle.set_growers("Eira", ["admin"])
    circle.set_growers("Eira", ["ana", "ines"])
    wait(20s)
    since = checkpoint()
    circle.ana.send(Server.turns.give_back(circle.seen(id)))
    wait(20s)
    expect ["admin", "ana", "rui", "ines"].map(name => mails_to(name, since).size) == [0, 0, 1, 1]

    // It was in flower, and is still named by the dates that were confirmed.
    expect mails_to("rui", since)[0][..2]
      == ["Devolvido / Given back: Penca, Eira, 2027-03-01 – 2027-03-30", "  Por / By: Ana"]
  })
}

test "an invitation can be withdrawn from someone for whom a turn was confirmed" with scenarios {
  play(() => {
    circle = two_gardens()
    circle.steward.send(Server.people.invite("Maria", "maria@example.com"))
    circle.set_growers("Eira", ["ana", "maria"])
    seen = circle.seen(circle.grant("Penca", "Eira", "04-01", "04-30"))
    circle.steward.send(Server.people.withdraw(id_of(circle.steward, "maria")))
    since = checkpoint()
    circle.ana.send(Server.turns.give_back(seen))
    wait(20s)
    expect since.outgoing_calls("MAIL").is_empty()
  })
}

test "whatever fails, the growers are mailed just if the turn has been given back" with scenarios {
  set_time_limit(2m)
  play(() => {
    circle = two_gardens()
    circle.set_growers("Eira", ["ana", "ines"])
    id = circle.grant("Penca", "Eira", "04-01", "04-30")
    (seen, since) = (circle.seen(id), checkpoint())
    _ = simulate(() => {
      sent = circle.ana.post_call(Server.turns.give_back(seen))
      wait(1s)  // The mail goes out in this time.
      sent
    })

    if circle.turn(id).status is :given_back {
      expect becomes_true(30m, () => not mails_to("ines", since).is_empty())
    } else {
      wait(1m)
      expect mails_to("ines", since).is_empty()
    }
  })
}

// Ana's turn is confirmed, `break_mail` is called, and the steward takes her place and gives it
// back.
fn given_back_while(break_mail: fn()) -> (Village, Checkpoint) {
  (circle, penca) = april_turn()
  (seen, since) = (circle.seen(penca), checkpoint())
  break_mail()
  circle.set_growers("Eira", ["admin"])
  circle.steward.send(Server.turns.give_back(seen))
  (circle, since)
}

test "it goes once mail is back, after 80 hours or 29 days" with scenarios {
  play(() => {
    (_, since) = given_back_while(() => set_peer("smtp", :down))
    wait(each(80h, day * 29))
    if each(false, true) {
      kill()
      start([])
    }

    set_peer("smtp", :ok)
    for _ in 0..2 {
      wait(day)
      expect mails_to("ana", since).size == 1
    }
  })
}

test "it goes once after 45 days too, though it then goes by the day that caused it"
    with scenarios {
  play(() => {
    circle = two_gardens()
    seen = circle.seen(circle.grant("Penca", "Eira", "06-01", "06-30"))
    since = checkpoint()
    set_peer("smtp", :down)
    circle.set_growers("Eira", ["admin"])
    circle.steward.send(Server.turns.give_back(seen))
    wait(day * 45, jumps: 20)
    set_peer("smtp", :ok)
    for _ in 0..2 {
      wait(day, jumps: 20)
      expect mails_to("ana", since).map(lines => lines[0])
        == ["Devolvido / Given back: Penca, Eira, 2027-06-01 – 2027-06-30"]
    }
  })
}

test "it goes once a full mailbox has room, and holds up nobody else's meanwhile" with scenarios {
  play(() => {
    is_full = Behavior { response: :status(552), path: "ana@example.com" }
    var (circle, since) = given_back_while(() => set_peer_behavior("smtp", is_full))
    wait(day * 3)
    _ = circle.grant("Galega", "Lameiro", "04-01", "04-30")
    expect mails_to("rui", since).size == 1 and mails_to("ana", since).is_empty()

    set_peer("smtp", :ok)
    for _ in 0..2 {
      wait(day)
      expect mails_to("ana", since).size == 1
    }
  })
}
