// Long drawn histories, played on the server and on the model.
import random { Rng }
import time { Date }
import server/scenarios { checkpoint, kill, start }
import ../share/period { Period }
import ./driver { Driver, check_mail, village_model }
import ./harvests { Verdict }
import ./helpers { one_of }
import ./main { play }
import ./model { Entry, Model, Person, Seed, Step, Wish, plus }
import ./reports { ReportDetails }
import ./state { Harvest }
import ./turns { Reason, Status }

// A history begins on December 20, and its days pass until well into January.
const days_to_december = 294
const history_length = 240

test "the server agrees with a plain model through a long history" (seed: u32) with scenarios {
  set_time_limit(2m)
  play(() => {
    var driver = Driver(), model = village_model(), rng = random.new(seed)
    driver.pass_days(edit model, days_to_december)
    var screen = copy model
    for number in 1..=history_length {
      // Some steps are taken from a screen that's out of date.
      if rng.chance(0.8) { screen = model }
      (who, step) = draw_step(edit rng, screen)
      driver.check_preview(model, who, step)
      (before, since) = (copy model, checkpoint())
      reply = driver.take_step(who, step)
      expect (step, reply is not none) == (step, model.take_step(who, step, reply else "new"))
      if reply is not none { check_mail(before, model, who, step, since) }

      if number % 10 == 0 { driver.pass_days(edit model, rng.between(1, 3)) }
      if number % 30 == 15 {
        driver.jolt_clock(edit model, one_of(edit rng, [1, 5, 20, 62, 366]))
      }

      if number % 70 == 0 {
        kill()
        start([])
      }

      driver.check_records(model, one_of(edit rng, Person.all))
      driver.check_screens(model, one_of(edit rng, Person.all), rng.between(2027, 2028))
      driver.check_reports(
        model,
        one_of(edit rng, Person.all),
        one_of(edit rng, model.seeds.keys()),
      )
    }

    expect model.today.year == 2028

    // Most of the reminders fall due in these.
    for _ in 0..12 { driver.pass_days(edit model, rng.between(1, 10)) }
  })
}

// The model only serves to draw likely steps here, since it doesn't say what they come to. The
// driver fails at any 500.
test "whatever is done while the clock is wrong, each season can then be confirmed" (seed: u32)
    with scenarios {
  set_time_limit(2m)
  play(() => {
    var driver = Driver(), model = village_model(), rng = random.new(seed)
    for _ in 0..4 {
      off_by = one_of(edit rng, [-366, -20, -3, 3, 20, 366])
      for (count, step_count) in [(2, 40), (off_by, 15), (-off_by, 0)] {
        driver.circle.pass_days(count)
        model.pass_days(count)
        for _ in 0..step_count {
          (who, step) = draw_step(edit rng, model)
          if driver.take_step(who, step) is some(id) { _ = model.take_step(who, step, id) }
        }
      }

      for year in [2027, 2028] {
        _ = model.take_step(:steward, :confirm(year, model.to_confirm(year)), "")
        driver.circle.confirm(year)
        expect driver.circle.proposal(year).value.is_empty()
      }
    }
  })
}

// ## What the histories reach
// Without these, the first test could go on passing with histories in which little happens.

// One step of a history. `later` is the model once any days have passed before the next.
data Played {
  number: Int,
  who: Person,
  step: Step,
  is_accepted: Bool,
  before: Model,
  after: Model,
  later: Model,
}

// Plays that many histories on the model alone, and shows `look` each step.
fn play_on_the_model(count: Int, look: fn(Played)) {
  var rng = random.new(1)
  for _ in 0..count {
    var model = village_model()
    model.today = plus(model.today, days_to_december)
    for number in 1..=history_length {
      (before, (who, step)) = (copy model, draw_step(edit rng, model))
      is_accepted = model.take_step(who, step, number.zero_pad(3))
      after = copy model
      if number % 10 == 0 { model.pass_days(2) }
      look(Played { number, who, step, is_accepted, before, after, later: model })
    }
  }
}

test "histories reach every status, reason and verdict, and each kind of step is accepted and refused" {
  var statuses = Set<Status>(), reasons = Set<Reason>()
  var answers = Set<(Text, Bool)>(), verdicts = Set<Verdict>()
  play_on_the_model(8, played => {
    answers.add((kind_of(played.step), played.is_accepted))
    if played.number % 5 != 0 { return }
    for told in played.later.told(:steward) {
      statuses.add(told.status)
      if told.verdict is some(verdict) { verdicts.add(verdict) }
      for (_, reason) in told.clashes { reasons.add(reason) }
    }
  })

  expect statuses.size == Status.all.size and reasons.size == Reason.all.size
  expect verdicts.size == Verdict.all.size and answers.size == 16 * 2
}

test "histories reach corrections that wait and take effect, and mail to a former grower" {
  var events = Set<Text>()
  play_on_the_model(8, played => {
    Played { step, is_accepted, before, after, later, .. } = played
    if later.corrections.size < after.corrections.size { events.add("midnight frees") }
    if not is_accepted { return }
    if after.corrections.size > before.corrections.size { events.add("{kind_of(step)} waits") }
    if step is :give_back(seen) and after.entry(seen.id) is some(entry) {
      if after.corrections != before.corrections { events.add("give back frees") }
      if entry.confirmed_for.any(it => not after.grows(it, entry.wish.garden)) {
        events.add("former grower")
      }
    }
  })

  expect events.keys().sorted()
    == ["former grower", "give back frees", "midnight frees", "set close waits", "set seed waits"]
}

test "histories reach harvests that change the proposal, and corrections that take one away" {
  var events = Set<Text>()
  play_on_the_model(32, played => {
    Played { step, before, after, .. } = played
    if step is :accept(_) | :reopen(_)
        and after.proposed().map(it => it.id).sorted()
          != before.proposed().map(it => it.id).sorted() {
      events.add("proposal changes")
    }

    if step is :set_close(_, _) and after.last_harvests() != before.last_harvests() {
      events.add("year changes")
    }
  })

  expect events.keys().sorted() == ["proposal changes", "year changes"]
}

test "histories reach turns that are lengthened again, or over requests, and some that would cross" {
  var events = Set<Text>()
  play_on_the_model(16, played => {
    Played { who, step, is_accepted, before, after, .. } = played
    :lengthen(seen, _) = step else return
    was = before.entry(seen.id) else return
    var alone = Model { ..before, line: [was] }
    var unasked = Model { ..before, line: before.held() }
    if not is_accepted and unasked.take_step(who, step, "") {
      events.add("older seed")
    } else if not is_accepted and alone.take_step(who, step, "") {
      events.add("would cross")
    }

    if is_accepted and was.added_days > 0 { events.add("again") }
    if is_accepted and before.held().any(it => before.cross(was.wish, it.wish)) {
      events.add("holds up a correction")
    }

    if after.proposed() != before.proposed() { events.add("proposal changes") }
  })

  expect events.keys().sorted()
    == ["again", "holds up a correction", "older seed", "proposal changes", "would cross"]
}

table kind_of(step: Step) -> Str {
  :ask(_)                 => "ask"
  :move(_, _, _)          => "move"
  :withdraw(_)            => "withdraw"
  :decline(_)             => "decline"
  :lengthen(_, _)         => "lengthen"
  :give_back(_)           => "give back"
  :confirm(_, _)          => "confirm"
  :set_close(_, _)        => "set close"
  :set_seed(_, _, _)      => "set seed"
  :set_growers(_, _, _)   => "set growers"
  :drop(_)                => "drop"
  :report(_, _)           => "report"
  :change_report(_, _, _) => "change report"
  :withdraw_report(_)     => "withdraw report"
  :accept(_)              => "accept"
  :reopen(_)              => "reopen"
}

// ## Drawing steps

// Most steps are taken by someone who may take them.
pub fn draw_step(edit rng: Rng, model: Model) -> (Person, Step) {
  if rng.chance(0.2) and draw_for_report(edit rng, model) is some(drawn) { return drawn }
  if rng.chance(0.1) and draw_lengthening(edit rng, model) is some(drawn) { return drawn }
  (step, garden) = if rng.chance(0.25) {
    (draw_for_steward(edit rng, model), "")
  } else {
    draw_for_turn(edit rng, model)
  }

  likely = if step is :decline(_) { none } else { rng.choice(model.growers.get(garden) else []) }
  (if rng.chance(0.1) { one_of(edit rng, Person.all) } else { likely else :steward }, step)
}

// Also returns the garden that it's about.
fn draw_for_turn(edit rng: Rng, model: Model) -> (Step, Text) {
  wish = Wish {
    garden: draw_garden(edit rng),
    variety: one_of(edit rng, model.seeds.keys()),
    period: draw_period(edit rng, model),
  }

  kind = rng.below(20)
  likely = if kind >= 18 { likely_to_give_back(edit rng, model) } else { model.open_requests() }
  entry = rng.choice(if rng.chance(0.7) { likely } else { model.line })
    else return (:ask(wish), wish.garden)
  was = entry.wish.period
  step: Step = match kind {
    0..=9 => return (:ask(wish), wish.garden)
    10 => return draw_fallback(edit rng, model) else (:ask(wish), wish.garden)
    11 => :ask(entry.wish)
    12..=14 => :move(entry.id, was, wish.period)
    15 => :move(entry.id, was, was)
    16 => :withdraw(entry.terms())
    17 => :decline(entry.terms())
    else => :give_back(entry.terms())
  }

  (step, entry.wish.garden)
}

// Some are at or just beyond a limit.
fn draw_lengthening(edit rng: Rng, model: Model) -> (Person, Step)? {
  in_flower = model.held().filter(it => it.wish.period.first <= model.today)
  entry = try rng.choice(if rng.chance(0.85) { in_flower } else { model.line })
  left = 21 - entry.added_days
  more_days = if rng.chance(0.7) {
    rng.between(1, 4)
  } else {
    one_of(edit rng, [-1, 0, left, left + 1])
  }

  grower = rng.choice(model.growers.get(entry.wish.garden) else [])
  (
    if rng.chance(0.1) { one_of(edit rng, Person.all) } else { grower else :steward },
    :lengthen(entry.terms(), plus(entry.wish.period.last, more_days)),
  )
}

// Often those that hold up a correction, since few would be given back by chance.
fn likely_to_give_back(edit rng: Rng, model: Model) -> List<Entry> {
  holdups = model.corrections.flat_map(it => model.holding_up(it)).map(it => it.0)
  if not holdups.is_empty() and rng.chance(0.5) { holdups } else { model.held() }
}

// A grower whose request clashes leaves it in line, and also asks for the dates that it suggests.
fn draw_fallback(edit rng: Rng, model: Model) -> (Step, Text)? {
  told = model.told(one_of(edit rng, [Person.ana, Person.rui, Person.ines]))
  clashing = try rng.choice(told.filter(it => it.free_period is not none))
  (:ask(Wish { ..clashing.wish, period: try clashing.free_period }), clashing.wish.garden)
}

pub fn draw_for_report(edit rng: Rng, model: Model) -> (Person, Step)? {
  entry = try rng.choice(if rng.chance(0.9) { model.finished() } else { model.held() })
  details = draw_details(edit rng, entry.wish.period.first, model.today)
  step: Step = match (entry.report, rng.below(10)) {
    (none, _) | (_, 0) => :report(entry.id, details)
    (some(seen), 1..=2) => :change_report(entry.id, seen.details, details)
    (some(seen), 3) => :withdraw_report(seen)
    (some(seen), 4..=5) => :reopen(seen)
    (some(seen), _) => :accept(seen)
  }

  growers = if step is :accept(_) | :reopen(_) {
    []
  } else {
    model.growers.get(entry.wish.garden) else []
  }

  (
    if rng.chance(0.2) { one_of(edit rng, Person.all) } else { rng.choice(growers) else :steward },
    step,
  )
}

// The harvest is on one of those two days, or a day to either side.
fn draw_details(edit rng: Rng, first: Date, today: Date) -> ReportDetails {
  if rng.chance(0.2) { return ReportDetails { outcome: :no_seed, note: "Frost" } }
  day = plus(one_of(edit rng, [first, today]), one_of(edit rng, [-1, 0, 0, 0, 1]))
  ReportDetails { outcome: :seed(Harvest { grams: 120, day }) }
}

fn draw_for_steward(edit rng: Rng, model: Model) -> Step {
  (garden, variety) = (draw_garden(edit rng), one_of(edit rng, model.seeds.keys()))
  (year, was) = (model.today.year + rng.below(3) / 2, model.seed(variety))
  match rng.below(14) {
    0..=3 => :confirm(year, model.to_confirm(year))
    4..=6 => :set_close((garden, draw_garden(edit rng)), rng.chance(0.7))
    7 => :set_seed(variety, was, Seed { ..was, species: one_of(edit rng, ["Cabbages", "Maize"]) })
    8 => :set_seed(variety, was, Seed { ..was, harvest_year: one_of(edit rng, [2019, 2024, 2028]) })
    9..=11 if draw_late_correction(edit rng, model) is some(step) => step
    12 => :drop(rng.choice(model.corrections) else :close(("Eira", "Lameiro")))
    else => {
      count = rng.between(0, 3)
      :set_growers(garden, model.growers.get(garden) else [], rng.sample(Person.all, count))
    }
  }
}

// Brings two held turns, or two finished ones, a step closer to crossing, since few corrections
// would do that by chance.
fn draw_late_correction(edit rng: Rng, model: Model) -> Step? {
  wishes = (if rng.chance(0.75) { model.held() } else { model.finished() }).map(it => it.wish)
  pairs = wishes.flat_map(a => wishes.map(b => (a, b))).filter(((a, b)) => {
    a.variety != b.variety and a.period.overlaps(b.period) and not model.cross(a, b)
  })

  (a, b) = try rng.choice(pairs)
  (was, species) = (model.seed(a.variety), model.seed(b.variety).species)
  if was.species == species { return :set_close((a.garden, b.garden), true) }
  :set_seed(a.variety, was, Seed { ..was, species })
}

// The three that stand in a row come up most, so that clashes form chains.
fn draw_garden(edit rng: Rng) -> Text {
  in_a_row: List<Text> = ["Eira", "Lameiro", "Socalcos"]
  one_of(edit rng, in_a_row + in_a_row + ["Moinho", "Fonte"])
}

// A few are at or beyond a limit. Many start today, which a turn that's given back can still hold.
fn draw_period(edit rng: Rng, model: Model) -> Period {
  soon = if rng.chance(0.15) { 0 } else { rng.between(-1, 12) }
  days_ahead = if rng.chance(0.05) { rng.between(360, 740) } else { soon }
  more_days = if rng.chance(0.03) { rng.between(365, 366) } else { rng.between(0, 8) }
  first = plus(model.today, days_ahead)
  Period { first, last: plus(first, more_days) }
}
