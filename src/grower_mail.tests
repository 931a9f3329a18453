// Every kind of mail about turns, through drawn trouble with the relay.
import random { Rng }
import server/scenarios {
  Behavior, Checkpoint, PeerResponse, checkpoint, day, kill, move_clock, set_peer,
  set_peer_behavior, start, wait,
}
import ./helpers { mails_to, one_of }
import ./main { play }
import ./turns
import ./village { two_gardens }

const refusals = [421, 450, 451, 452, 500, 530, 535, 550, 551, 552, 553, 554]
const every_kind: List<Text> = ["Afinal estão perto", "Confirmado", "Devolvido", "Sem relatório"]

// Calls `break_mail`, and then gives Ana and Rui each a reason for every kind of mail.
fn cause_every_kind(break_mail: fn()) -> Checkpoint {
  var circle = two_gardens(are_close: false)
  circle.set_growers("Eira", ["ana", "rui", "ines"])
  _ = circle.grant("Nabo", "Eira", "03-01", "03-02")
  spare = circle.grant("Nabo", "Eira", "08-01", "08-31")
  _ = circle.grant("Penca", "Eira", "09-01", "09-30")
  _ = circle.grant("Galega", "Lameiro", "09-15", "10-15")
  circle.go_to("04-30")
  since = checkpoint()
  break_mail()
  circle.ines.send(Server.turns.give_back(circle.seen(spare)))
  circle.set_close("Eira", "Lameiro")
  _ = circle.grant("Nabo", "Eira", "11-01", "11-30")
  circle.go_to("05-01")
  since
}

fn kinds_mailed(name: Str, since: Checkpoint) -> List<Text> {
  mails_to(name, since).map(lines => Text(lines[0].cut_text(" / ").0)).sorted()
}

fn draw_trouble(edit rng: Rng) -> Behavior {
  response: PeerResponse = :status(one_of(edit rng, refusals))
  match rng.below(3) {
    0 => Behavior { response: :down }
    1 => Behavior { response }
    else => Behavior { response, path: "ana@example.com" }
  }
}

test "whatever the relay does for 30 days, each mail then goes once, within a day" (seed: u32)
    with scenarios {
  set_time_limit(2m)
  play(() => {
    var rng = random.new(seed)
    first = draw_trouble(edit rng)
    since = cause_every_kind(() => set_peer_behavior("smtp", first))
    for _ in 0..3 {
      wait(day * 10, jumps: 20)
      set_peer("smtp", :ok)  // This ends any trouble that's with one address.
      set_peer_behavior("smtp", draw_trouble(edit rng), optional: true)
      if rng.chance(0.5) {
        kill()
        start([])
      }
    }

    expect kinds_mailed("ana", since).is_empty()
    set_peer("smtp", :ok)
    for _ in 0..2 {
      wait(day, jumps: 20)
      expect kinds_mailed("ana", since) == every_kind and kinds_mailed("rui", since) == every_kind
    }
  })
}

test "whatever the relay answers for one address, the others' mail goes at once" with scenarios {
  set_time_limit(2m)
  play(() => {
    trouble = Behavior { response: :status(each(refusals)), path: "ana@example.com" }
    since = cause_every_kind(() => set_peer_behavior("smtp", trouble))
    wait(20s)
    expect kinds_mailed("rui", since) == every_kind and kinds_mailed("ana", since).is_empty()
  })
}

test "a clock that's a year ahead for a while loses no mail that's waiting" with scenarios {
  play(() => {
    since = cause_every_kind(() => set_peer("smtp", :down))
    move_clock(day * 366)
    wait(5s)
    if each(false, true) { set_peer("smtp", :ok) }
    wait(15m)
    move_clock(day * -366)
    set_peer("smtp", :ok)
    wait(day, jumps: 20)

    // The other turns' reminders have gone early.
    expect Set.of(kinds_mailed("ana", since)).keys() == every_kind
  })
}
