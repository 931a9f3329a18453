import server/scenarios { Checkpoint, checkpoint, last_as_reply, wait }
import ./main { play }
import ./people { id_of }
import ./village { village }

// The lines of each mail that they've been sent.
fn mails_to(name: Str, since: Checkpoint) -> List<List<Text>> {
  wait(20s)
  sent = since.outgoing_calls("MAIL {name}@example.com")
  sent.map(call => last_as_reply([call]).body.lines().map(line => Text(line)))
}

test "a confirmation tells those who won and those who lost, and nobody else" with scenarios {
  play(() => {
    circle = village()
    _ = circle.ask("Pigarro", "Fonte", "07-01", "07-31")
    circle.confirm(2027)
    wait(20s)
    _ = circle.ask("Penca de Chaves", "Lameiro", "04-01", "04-30")
    _ = circle.ask("Verdeal", "Lameiro", "07-01", "07-31")
    _ = circle.ask("Couve-galega", "Eira", "04-20", "05-20")
    since = checkpoint()
    circle.confirm(2027)

    expect mails_to("ana", since) == [
      [
        "Em espera / Not granted: Couve-galega, Eira, 2027-04-20 – 2027-05-20",
        "  Cruzaria com / Would cross with: Penca de Chaves, Lameiro, 2027-04-01 – 2027-04-30",
        "",
        "https://app.example/turns",
      ],
    ]
    expect mails_to("rui", since) == [
      [
        "Confirmado / Confirmed: Penca de Chaves, Lameiro, 2027-04-01 – 2027-04-30",
        "Confirmado / Confirmed: Verdeal, Lameiro, 2027-07-01 – 2027-07-31",
        "",
        "https://app.example/turns",
      ],
    ]
    expect mails_to("ines", since).is_empty()
  })
}

test "a grower who has been disabled gets no mail" with scenarios {
  play(() => {
    circle = village()
    _ = circle.ask("Pigarro", "Eira", "07-01", "07-31")
    circle.steward.send(Server.people.set_disabled(id_of(circle.steward, "ana"), true))
    since = checkpoint()
    circle.confirm(2027)
    expect mails_to("ana", since).is_empty()
  })
}
