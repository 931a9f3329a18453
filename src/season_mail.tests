import server/scenarios { becomes_true, checkpoint, day, set_peer, wait }
import ./helpers { mails_to }
import ./main { play }
import ./people { id_of }
import ./seasons
import ./village { two_gardens, village }

test "a confirmation tells those who won and those who lost, and nobody else" with scenarios {
  play(() => {
    circle = village()
    _ = circle.ask("Pigarro", "Fonte", "07-01", "07-31")
    circle.confirm(2027)
    wait(20s)
    _ = circle.ask("Penca de Chaves", "Lameiro", "04-01", "04-30")
    _ = circle.ask("Verdeal", "Lameiro", "07-01", "07-31")
    _ = circle.ask("Couve-galega", "Eira", "04-20", "05-20")
    since = checkpoint()
    circle.confirm(2027)
    wait(20s)

    expect mails_to("ana", since) == [
      [
        "Em espera / Not granted: Couve-galega, Eira, 2027-04-20 – 2027-05-20",
        "  Cruzaria com / Would cross with: Penca de Chaves, Lameiro, 2027-04-01 – 2027-04-30",
        "",
        "https://app.example/turns",
      ],
    ]
    expect mails_to("rui", since) == [
      [
        "Confirmado / Confirmed: Penca de Chaves, Lameiro, 2027-04-01 – 2027-04-30",
        "Confirmado / Confirmed: Verdeal, Lameiro, 2027-07-01 – 2027-07-31",
        "",
        "https://app.example/turns",
      ],
    ]
    expect mails_to("ines", since).is_empty()
  })
}

test "someone who loses to a turn across New Year is told" with scenarios {
  play(() => {
    circle = two_gardens()
    _ = circle.ask("Galega", "Lameiro", "2028-01-05", "2028-01-31")
    since = checkpoint()
    _ = circle.grant("Penca", "Eira", "12-15", "2028-01-15")

    expect mails_to("ana", since).map(lines => lines[0])
      == ["Confirmado / Confirmed: Penca, Eira, 2027-12-15 – 2028-01-15"]
    expect mails_to("rui", since) == [
      [
        "Em espera / Not granted: Galega, Lameiro, 2028-01-05 – 2028-01-31",
        "  Cruzaria com / Would cross with: Penca, Eira, 2027-12-15 – 2028-01-15",
        "",
        "https://app.example/turns",
      ],
    ]
  })
}

test "someone who loses to an earlier confirmation is told at the next" with scenarios {
  play(() => {
    circle = two_gardens()
    _ = circle.grant("Penca", "Eira", "04-01", "04-30")
    _ = circle.ask("Galega", "Lameiro", "04-10", "04-20")
    since = checkpoint()
    _ = circle.grant("Nabo", "Eira", "07-01", "07-31")

    expect mails_to("rui", since) == [
      [
        "Em espera / Not granted: Galega, Lameiro, 2027-04-10 – 2027-04-20",
        "  Cruzaria com / Would cross with: Penca, Eira, 2027-04-01 – 2027-04-30",
        "",
        "https://app.example/turns",
      ],
    ]
  })
}

test "a confirmation with nothing to confirm changes nothing, and mails nobody" with scenarios {
  play(() => {
    circle = two_gardens()
    _ = circle.grant("Penca", "Eira", "04-01", "04-30")
    _ = circle.ask("Galega", "Lameiro", "04-15", "05-15")
    (season, since) = (circle.rui.send(Server.seasons.show(2027)), checkpoint())
    circle.confirm(2027)
    wait(20s)
    expect circle.rui.send(Server.seasons.show(2027)) == season
    expect since.outgoing_calls("MAIL").is_empty()
  })
}

test "a grower gets one mail for both seasons, and its subject names them" with scenarios {
  play(() => {
    circle = two_gardens()
    _ = circle.grant("Penca", "Eira", "2028-01-20", "2028-03-31")
    _ = circle.ask("Galega", "Lameiro", "2028-01-05", "2028-01-31")
    _ = circle.ask("Galega", "Lameiro", "2028-03-01", "2028-03-31")
    _ = circle.ask("Nabo", "Lameiro", "07-01", "07-31")
    since = checkpoint()
    _ = circle.grant("Penca", "Eira", "12-15", "2028-01-15")

    expect mails_to("rui", since) == [
      [
        "Confirmado / Confirmed: Nabo, Lameiro, 2027-07-01 – 2027-07-31",
        "Em espera / Not granted: Galega, Lameiro, 2028-01-05 – 2028-01-31",
        "  Cruzaria com / Would cross with: Penca, Eira, 2028-01-20 – 2028-03-31",
        "  Cruzaria com / Would cross with: Penca, Eira, 2027-12-15 – 2028-01-15",
        "",
        "https://app.example/turns",
      ],
    ]
    expect since.outgoing_calls("MAIL rui@example.com")[0].contains("Your turns in 2027, 2028")
  })
}

test "a mail that's held up leaves out a request that has lapsed meanwhile" with scenarios {
  play(() => {
    var circle = two_gardens()
    _ = circle.ask("Penca", "Eira", "03-05", "04-30")
    galega = circle.ask("Galega", "Lameiro", "03-03", "03-31")
    since = checkpoint()
    set_peer("smtp", :down)
    circle.confirm(2027)
    circle.go_to("03-06")
    set_peer("smtp", :ok)
    wait(day, jumps: 20)
    expect mails_to("ana", since).map(lines => lines[0])
      == ["Confirmado / Confirmed: Penca, Eira, 2027-03-05 – 2027-04-30"]
    expect circle.turn(galega).status is :lapsed and mails_to("rui", since).is_empty()
  })
}

test "a grower who has been disabled gets no mail" with scenarios {
  play(() => {
    circle = village()
    _ = circle.ask("Pigarro", "Eira", "07-01", "07-31")
    circle.steward.send(Server.people.set_disabled(id_of(circle.steward, "ana"), true))
    since = checkpoint()
    circle.confirm(2027)
    wait(20s)
    expect mails_to("ana", since).is_empty()
  })
}

test "whatever fails, a confirmation is saved whole or not at all, and mailed only if it's saved"
    with scenarios {
  set_time_limit(2m)
  play(() => {
    circle = village()
    ids = [
      circle.ask("Penca de Chaves", "Lameiro", "04-01", "04-30"),
      circle.ask("Pigarro", "Fonte", "07-01", "07-31"),
      circle.ask("Couve-galega", "Eira", "04-20", "05-20"),
    ]

    (seen, since) = (circle.proposal(2027), checkpoint())
    reply = simulate(() => {
      sent = circle.steward.post_call(Server.seasons.confirm(2027, seen))
      wait(1s)  // The mail goes out in this time.
      sent
    })

    statuses = ids.map(id => circle.turn(id).status)
    names = ["ana", "rui", "ines"]
    if reply.end is :status(200) or statuses != [:proposed, :proposed, :clashing] {
      expect statuses == [:confirmed, :confirmed, :clashing]
      expect becomes_true(30m, () => names.all(name => not mails_to(name, since).is_empty()))
    } else {
      wait(1m)
      expect names.all(name => mails_to(name, since).is_empty())
    }
  })
}
