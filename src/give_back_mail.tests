import server/scenarios { checkpoint, wait }
import ./main { play }
import ./season_mail { mails_to }
import ./turns
import ./village { two_gardens }

test "a grower is told when a steward takes their place and gives their turn back" with scenarios {
  play(() => {
    circle = two_gardens()
    seen = circle.seen(circle.grant("Penca", "Eira", "04-01", "04-30"))
    since = checkpoint()
    circle.set_growers("Eira", ["admin"])
    circle.steward.send(Server.turns.give_back(seen))
    wait(20s)

    expect mails_to("ana", since) == [
      [
        "Devolvido / Given back: Penca, Eira, 2027-04-01 – 2027-04-30",
        "  Por / By: Steward",
        "Já não pode deixar florir esta cultura. / This crop may no longer flower.",
        "",
        "https://app.example/turns",
      ],
    ]
    expect since.outgoing_calls("MAIL").size == 1
  })
}
