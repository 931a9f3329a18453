// Several people act at once, all from the same screen. What comes of it has to be what the model
// gives for those steps taken one at a time, in some order.
import random { Rng }
import tasks
import server/scenarios { wait }
import ./driver { Driver, as_told, village_model }
import ./history { draw_for_report, draw_step }
import ./main { play }
import ./model { Model, Person, Step, Told, Wish }
import ./seasons
import ./village { date, days }

data Call { who: Person, step: Step, delay: Duration }
data Answered { call: Call, reply: Text? }

const years = [2027, 2028, 2029]

test "a confirmation and three other steps at once act as if they took turns" (seed: u32)
    with scenarios {
  set_time_limit(2m)
  play(() => {
    driver = Driver()
    var possible: List<Model> = [village_model()], rng = random.new(seed)
    for _ in 0..25 {
      var steps: List<(Person, Step)> = [(:steward, :confirm(2027, possible[0].to_confirm(2027)))]
      for _ in 0..3 { steps.push(draw_step(edit rng, possible[0])) }
      possible = race(driver, possible, steps, edit rng)
      if possible.size > 16 { break }  // Each round has to be tried on all of them.
    }
  })
}

test "a confirmation can come before an older seed's request or after it" with scenarios {
  play(() => {
    driver = Driver()
    var possible: List<Model> = [village_model()], rng = random.new(1)
    for day in 1..=30 {
      period = days("04-{day.zero_pad(2)}", "04-{day.zero_pad(2)}")
      newer: Step = :ask(Wish { garden: "Eira", variety: "Couve-galega", period })
      older: Step = :ask(Wish { garden: "Lameiro", variety: "Penca de Chaves", period })
      possible = race(driver, possible, [(:ana, newer)], edit rng)
      confirming: Step = :confirm(2027, possible[0].to_confirm(2027))
      possible = race(driver, possible, [(:steward, confirming), (:rui, older)], edit rng)
    }

    expect 0 < possible[0].held().count(it => it.wish.variety == "Couve-galega") < 30
  })
}

test "of two lengthenings and a confirmation for the same days, just one is saved" (seed: u32)
    with scenarios {
  play(() => {
    driver = Driver()
    var model = village_model(), rng = random.new(seed)
    (own, other): (Text, Text) =
      each(("Couve-galega", "Penca de Chaves"), ("Penca de Chaves", "Couve-galega"))
    in_flower = Wish { garden: "Eira", variety: own, period: days("03-01", "03-10") }
    next = Wish { garden: "Lameiro", variety: other, period: days("03-11", "03-20") }
    model = race(driver, [model], [(:ana, :ask(in_flower))], edit rng)[0]
    model = race(driver, [model], [(:steward, :confirm(2027, model.to_confirm(2027)))], edit rng)[0]
    model = race(driver, [model], [(:rui, :ask(next))], edit rng)[0]

    (seen, proposal) = (model.held()[0].terms(), model.to_confirm(2027))
    steps: List<(Person, Step)> = [
      (:ana, :lengthen(seen, date("03-11"))),
      (:ana, :lengthen(seen, date("03-15"))),
      (:steward, :confirm(2027, proposal)),
    ]

    model = race(driver, [model], steps, edit rng)[0]
    expect model.held().count(it => it.wish.period.last >= date("03-11")) == 1
  })
}

test "reports, decisions on them and a confirmation at once act as if they took turns" (seed: u32)
    with scenarios {
  set_time_limit(2m)
  play(() => {
    var driver = Driver(), model = village_model(), rng = random.new(seed)
    for (variety, day) in [("Penca de Chaves", "03-01"), ("Couve-galega", "03-02")] {
      for period in [days(day, day), days("2028-04-01", "2028-04-30")] {
        asking: Step = :ask(Wish { garden: "Eira", variety, period })
        model = race(driver, [model], [(:ana, asking)], edit rng)[0]
      }
    }

    model = race(driver, [model], [(:steward, :confirm(2027, model.to_confirm(2027)))], edit rng)[0]
    wait(5s)  // for its mail to go
    driver.pass_days(edit model, 2)
    var possible: List<Model> = [model]
    for round in 1..=15 {
      var steps = List<(Person, Step)>()
      if round == 10 {
        steps.push((:steward, :confirm(2028, possible[0].to_confirm(2028))))
      }

      for _ in 0..3 {
        if draw_for_report(edit rng, possible[0]) is some(drawn) { steps.push(drawn) }
      }

      possible = race(driver, possible, steps, edit rng)
    }
  })
}

// Returns each model that explains the replies and the calendars. There can be several, since the
// order of two steps may not show until later.
fn race(driver: Driver, possible: [Model], steps: [(Person, Step)], edit rng: Rng) -> List<Model> {
  var calls = List<Call>()
  for (who, step) in steps { calls.push(Call { who, step, delay: 1ms * rng.below(3) }) }
  answered = tasks.map(calls, call => {
    wait(call.delay)
    Answered { call, reply: driver.take_step(call.who, call.step) }
  })

  steward = driver.client(:steward)
  shown = years.map(year => steward.send(Server.seasons.show(year)).turns.map(as_told))
  var fitting = List<Model>()
  for ending in possible.flat_map(model => endings(model, answered)) {
    if not fitting.has(ending) and years.map(year => ending.calendar(:steward, year)) == shown {
      fitting.push(ending)
    }
  }

  expect not fitting.is_empty()
  fitting
}

// The model after each order of these calls that gives their replies.
fn endings(model: Model, left: [Answered]) -> List<Model> {
  if left.is_empty() { return [copy model] }
  var found = List<Model>()
  for at, first in left {
    // The store's ids show in which order new requests were saved.
    new_id = first.reply else ""
    if left.any(it => it.reply is some(id) and "" < id < new_id) { continue }

    var next = copy model
    if next.take_step(first.call.who, first.call.step, new_id) == (first.reply is not none) {
      found.append(endings(next, left[..at] + left[at + 1..]))
    }
  }

  found
}
