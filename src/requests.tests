import server/scenarios { day, move_clock }
import ./main { play }
import ./gardens
import ./varieties
import ./village { days, village }

test "older seed is proposed though it asked later, and the other is told why" with scenarios {
  play(() => {
    circle = village()
    galega = circle.ask("Couve-galega", "Eira", "04-01", "05-10")
    expect circle.turn(galega).status is :proposed
    penca = circle.ask("Penca de Chaves", "Lameiro", "05-10", "06-15")
    expect circle.turn(penca).status is :proposed and circle.turn(galega).status is :clashing
    expect circle.reasons(galega) == [(penca, :older_seed)]
  })
}

test "a request is told of every turn that it clashes with, and of no other" with scenarios {
  play(() => {
    circle = village()
    first = circle.ask("Tronchuda", "Eira", "04-01", "04-30")
    loser = circle.ask("Couve-galega", "Lameiro", "04-01", "05-31")
    later = circle.ask("Tronchuda", "Socalcos", "05-01", "05-31")
    _ = circle.ask("Penca de Chaves", "Fonte", "04-01", "05-31")
    _ = circle.ask("Pigarro", "Lameiro", "04-01", "05-31")
    expect circle.reasons(loser) == [(first, :asked_first), (later, :next_in_line)]
  })
}

test "a turn that runs past New Year clashes with the next season's" with scenarios {
  play(() => {
    circle = village()
    winter = circle.ask("Couve-galega", "Eira", "12-01", "2028-02-01")
    spring = circle.ask("Penca de Chaves", "Eira", "2028-02-01", "2028-03-15")
    expect circle.reasons(winter) == [(spring, :older_seed)]
  })
}

test "moving a request puts it behind others of its age, unless the dates are the same"
    with scenarios {
  play(() => {
    circle = village()
    galega = circle.ask("Couve-galega", "Eira", "04-01", "04-30")
    tronchuda = circle.ask("Tronchuda", "Lameiro", "04-01", "04-30")
    april = days("04-01", "04-30")
    _ = circle.ana.send(Server.requests.move(galega, Edit.of(april, april)))
    expect circle.turn(galega).status is :proposed
    _ = circle.ana.send(Server.requests.move(galega, Edit.of(april, days("04-02", "04-30"))))
    expect circle.reasons(galega) == [(tronchuda, :asked_first)]
  })
}

test "whoever asked first stays first, though the clock is then set back" with scenarios {
  play(() => {
    circle = village()
    galega = circle.ask("Couve-galega", "Eira", "04-01", "04-30")
    move_clock(-1h)
    tronchuda = circle.ask("Tronchuda", "Lameiro", "04-01", "04-30")
    expect circle.reasons(tronchuda) == [(galega, :asked_first)]
  })
}

test "of two requests in one millisecond, the second is behind the first" {
  now = days("03-01", "03-01").first.start_of_day()
  var db = State {}
  first = Turn { garden_id: "g", variety_id: "v", period: days("04-01", "04-30"), asked_at: now }
  db.turns.put("first", first)
  expect back_of_the_line(db, now) > now
}

test "withdrawing a request lets the next one through" with scenarios {
  play(() => {
    circle = village()
    penca = circle.ask("Penca de Chaves", "Lameiro", "04-01", "04-30")
    galega = circle.ask("Couve-galega", "Eira", "04-01", "04-30")
    circle.rui.send(Server.requests.withdraw(circle.seen(penca)))
    expect circle.turn(galega).status is :proposed
  })
}

test "only a garden's growers ask for it, or change its requests" with scenarios {
  play(() => {
    circle = village()
    id = circle.ask("Couve-galega", "Eira", "04-01", "04-30")
    (april, may) = (days("04-01", "04-30"), days("05-01", "05-31"))
    request = Request {
      garden_id: circle.id("Eira"),
      variety_id: circle.id("Pigarro"),
      period: may,
    }

    for other in [circle.rui, circle.steward] {
      expect other.send(Server.requests.add(request)) fails e and e.kind is :forbidden
      expect other.send(Server.requests.move(id, Edit.of(april, may))) fails e
        and e.kind is :forbidden
      expect other.send(Server.requests.withdraw(circle.seen(id))) fails e and e.kind is :forbidden
    }
  })
}

test "dates that have passed, are far off or last too long are refused" with scenarios {
  play(() => {
    circle = village()
    expect circle.ask("Pigarro", "Eira", "02-28", "04-01") fails e
      and e.message.contains("has passed")
    expect circle.ask("Pigarro", "Eira", "2029-01-01", "2029-01-02") fails e
      and e.message.contains("next year")
    expect circle.ask("Pigarro", "Eira", "03-01", "2028-03-01") fails e
      and e.message.contains("more than a year")
    _ = circle.ask("Pigarro", "Eira", "03-01", "2028-02-29")
    _ = circle.ask("Pigarro", "Eira", "2028-12-31", "2028-12-31")
  })
}

test "a garden can't ask for the same thing twice, or have over 50 requests waiting"
    with scenarios {
  play(() => {
    circle = village()
    _ = circle.ask("Pigarro", "Eira", "04-01", "04-30")
    expect circle.ask("Pigarro", "Eira", "04-01", "04-30") fails e
      and e.message.contains("already asked")
    for n in 0..49 {
      _ = circle.ask("Pigarro", "Eira", "04-01", "0{5 + n / 20}-{10 + n % 20}")
    }

    expect circle.ask("Verdeal", "Eira", "04-01", "04-30") fails e
      and e.message.contains("50 requests")
  })
}

test "a request lapses after its first day, and then stands in nobody's way" with scenarios {
  play(() => {
    circle = village()
    penca = circle.ask("Penca de Chaves", "Lameiro", "03-02", "04-30")
    galega = circle.ask("Couve-galega", "Eira", "04-01", "04-30")
    move_clock(day)
    expect circle.turn(penca).status is :proposed
    move_clock(day)
    expect circle.turn(penca).status is :lapsed and circle.turn(galega).status is :proposed
  })
}

test "a garden or a variety that has requests can't be removed" with scenarios {
  play(() => {
    circle = village()
    _ = circle.ask("Penca de Chaves", "Eira", "04-01", "04-30")
    (eira, penca) = (
      circle.steward.send(Server.gardens.list())[0],
      circle.steward.send(Server.varieties.list())[0],
    )
    expect circle.steward.send(Server.gardens.remove(eira.id, Seen.of(eira.details))) fails e
      and e.kind is :invalid
    expect circle.steward.send(Server.varieties.remove(penca.id, Seen.of(penca.details))) fails e
      and e.kind is :invalid
  })
}
