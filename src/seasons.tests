import calls { Edit }
import tasks
import server/scenarios { day, kill, move_clock, start }
import ./main { play }
import ./requests
import ./village { Village, days, village }

test "a confirmed turn stays when older seed asks later, until it's given back" with scenarios {
  play(() => {
    circle = village()
    galega = circle.ask("Couve-galega", "Eira", "04-01", "05-10")
    circle.confirm(2027)
    penca = circle.ask("Penca de Chaves", "Lameiro", "04-15", "05-20")
    circle.confirm(2027)
    expect circle.turn(galega).status is :confirmed
    expect circle.reasons(penca) == [(galega, :confirmed)]

    circle.ana.send(Server.turns.give_back(circle.seen(galega)))
    expect circle.turn(galega).status is :given_back and circle.turn(penca).status is :proposed
    circle.confirm(2027)
    expect circle.turn(penca).status is :confirmed
  })
}

test "confirming one season leaves the next open, and still favors its older seed" with scenarios {
  play(() => {
    circle = village()
    maize = circle.ask("Pigarro", "Eira", "07-01", "07-31")
    winter = circle.ask("Couve-galega", "Eira", "12-01", "2028-02-01")
    spring = circle.ask("Penca de Chaves", "Eira", "2028-02-01", "2028-03-15")
    circle.confirm(2027)
    expect [maize, winter, spring].map(id => circle.turn(id).status)
      == [:confirmed, :clashing, :proposed]
  })
}

test "nothing is confirmed from a screen that's out of date" with scenarios {
  play(() => {
    circle = village()
    galega = circle.ask("Couve-galega", "Eira", "03-01", "04-30")
    seen = circle.proposal(2027)
    match each("older seed asks", "it's moved", "it lapses") {
      "older seed asks" => _ = circle.ask("Penca de Chaves", "Lameiro", "04-01", "04-30")
      "it's moved" => _ = circle.ana.send(
        Server.requests.move(galega, Edit.of(days("03-01", "04-30"), days("03-01", "09-30")))
      )
      else => move_clock(day)
    }

    expect circle.steward.send(Server.seasons.confirm(2027, seen)) fails e
      and e.message.contains("The proposal has changed")
    expect circle.turn(galega).terms.stage is :requested
  })
}

test "only a steward confirms or declines, and only its growers give a turn back" with scenarios {
  play(() => {
    circle = village()
    id = circle.ask("Couve-galega", "Eira", "04-01", "04-30")
    expect circle.ana.send(Server.seasons.confirm(2027, circle.proposal(2027))) fails e
      and e.kind is :forbidden
    expect circle.ana.send(Server.requests.decline(circle.seen(id))) fails e
      and e.kind is :forbidden
    circle.confirm(2027)
    for other in [circle.rui, circle.steward] {
      expect other.send(Server.turns.give_back(circle.seen(id))) fails e and e.kind is :forbidden
    }
  })
}

test "a confirmed turn can't be moved, withdrawn or declined" with scenarios {
  play(() => {
    circle = village()
    id = circle.ask("Couve-galega", "Eira", "04-01", "04-30")
    circle.confirm(2027)
    why = "That turn has been confirmed, so it can't be"
    change = Edit.of(days("04-01", "04-30"), days("04-01", "05-31"))
    expect circle.ana.send(Server.requests.move(id, change)) fails e and e.message == "{why} moved."
    expect circle.ana.send(Server.requests.withdraw(circle.seen(id))) fails e
      and e.message == "{why} withdrawn."
    expect circle.steward.send(Server.requests.decline(circle.seen(id))) fails e
      and e.message == "{why} declined."
  })
}

test "a declined request is out of the running" with scenarios {
  play(() => {
    circle = village()
    penca = circle.ask("Penca de Chaves", "Lameiro", "04-01", "04-30")
    galega = circle.ask("Couve-galega", "Eira", "04-01", "04-30")
    circle.steward.send(Server.requests.decline(circle.seen(penca)))
    circle.confirm(2027)
    expect circle.turn(penca).status is :declined and circle.turn(galega).status is :confirmed
    expect circle.turn(penca).actions == [:withdraw]
  })
}

test "a turn keeps others away through its last day, and is then over" with scenarios {
  play(() => {
    circle = village()
    galega = circle.ask("Couve-galega", "Eira", "03-01", "03-02")
    circle.confirm(2027)
    expect circle.turn(galega).status is :flowering
    move_clock(day)
    penca = circle.ask("Penca de Chaves", "Lameiro", "03-02", "03-20")
    expect circle.reasons(penca) == [(galega, :confirmed)]
      and circle.turn(galega).actions == [:lengthen, :give_back]
    move_clock(day)
    expect circle.turn(galega).status is :over
    expect circle.ana.send(Server.turns.give_back(circle.seen(galega))) fails e
      and e.message == "That turn is over."
  })
}

test "of a confirmation and an older seed's request at the same moment, just one wins"
    with scenarios {
  play(() => {
    circle = village()
    galega = circle.ask("Couve-galega", "Eira", "04-01", "04-30")
    seen = circle.proposal(2027)
    (reply, penca) = simulate(
      only: [],
      () => tasks.all(
        () => circle.steward.post_call(Server.seasons.confirm(2027, seen)),
        () => circle.ask("Penca de Chaves", "Lameiro", "04-01", "04-30"),
      ),
    )

    statuses = (circle.turn(galega).status, circle.turn(penca).status)
    expect statuses
      == if reply.status() < 300 { (:confirmed, :clashing) } else { (:clashing, :proposed) }
  })
}

test "a request that's sent again after a crash is saved once, and a confirmation lasts"
    with scenarios {
  play(() => {
    circle = village()
    retrying = Village { ..circle, ana: circle.ana.with_header("idempotency-key", "k1") }
    id = retrying.ask("Pigarro", "Eira", "07-01", "07-31")
    circle.confirm(2027)
    kill()
    start([])
    expect retrying.ask("Pigarro", "Eira", "07-01", "07-31") == id
    expect circle.ana.send(Server.turns.mine()).map(it => it.status) == [:confirmed]
  })
}
