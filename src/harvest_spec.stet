// The rules for crossed seed and the last harvest, in terms of the saved rows, for claims. None of
// this ever runs.
import time { Date }
import ./crossing { Bloom, Neighbors }
import ./harvests { Crossing, Verdict, Years }
import ./plan_spec { is_bloom_of, turns_cross }
import ./state { Report, State, Turn }

// It's confirmed, or was given back in flower.
pub spec fn does_flower(turn: Turn) -> Bool {
  turn.stage is :confirmed or (turn.stage is :given_back and turn.cut_from is not none)
}

// Whether they share a day, past or to come, on which they'd cross.
spec fn meet(db: State, a: Turn, b: Turn) -> Bool {
  does_flower(a) and does_flower(b) and turns_cross(db, a, b)
}

pub spec fn meets_any(db: State, turn: Turn) -> Bool {
  any id: Text { db.turns.row(id) is some(other) and meet(db, turn, other) }
}

// Whether it has had such a day, today or earlier, with the turn that's saved under `id`.
spec fn has_crossed_with(db: State, today: Date, turn: Turn, id: Text) -> Bool {
  db.turns.row(id) is some(other)
    and meet(db, turn, other)
    and turn.period.first <= today
    and other.period.first <= today
}

// So the last harvest needn't depend on the date, since only a turn that's over is reported.
pub proof fn past_meeting_is_crossing(db: State, today: Date, turn: Turn) {
  require turn.period.last < today
  claim meets_any(db, turn) == (any id: Text { has_crossed_with(db, today, turn, id) })
}

// They name every turn that it has crossed with and no other, each with the days shared so far.
pub spec fn are_all_crossings(db: State, today: Date, turn: Turn, crossings: [Crossing]) -> Bool {
  (every id: Text {
    if has_crossed_with(db, today, turn, id) {
      any crossing in crossings { crossing.turn_id == id }
    }
  }) and every crossing in crossings { is_crossing(db, today, turn, crossing) }
}

pub spec fn is_crossing(db: State, today: Date, turn: Turn, crossing: Crossing) -> Bool {
  has_crossed_with(db, today, turn, crossing.turn_id)
    and db.turns.row(crossing.turn_id) is some(other)
    and db.varieties.row(other.variety_id)?.name == crossing.variety
    and db.gardens.row(other.garden_id)?.name == crossing.garden
    and crossing.days.first == max(turn.period.first, other.period.first)
    and crossing.days.last == min(today, min(turn.period.last, other.period.last))
}

// ## The last harvest

// Whether the variety has a harvest in that year which counts.
spec fn counts_in(db: State, variety_id: Text, year: Int) -> Bool {
  any id: Text {
    db.turns.row(id) is some(turn)
      and turn.variety_id == variety_id
      and does_flower(turn)
      and db.reports.row(id) is some(report)
      and report.is_accepted
      and report.outcome is :seed(harvest)
      and harvest.day.year == year
      and not meets_any(db, turn)
  }
}

// The latest of its typed year and those years.
pub spec fn last_harvest(db: State, variety_id: Text) -> Int? {
  opaque

  variety = try db.varieties.row(variety_id)
  latest_up_to(db, variety_id, variety.harvest_year, 9999)
}

spec fn latest_up_to(db: State, variety_id: Text, typed: Int, year: Int) -> Int {
  decreases max(0, year - typed)

  if year <= typed { return typed }
  if counts_in(db, variety_id, year) { return year }
  latest_up_to(db, variety_id, typed, year - 1)
}

pub spec fn are_last_harvests(db: State, years: Years) -> Bool {
  every variety_id: Text {
    if db.varieties.row(variety_id) is not none {
      years.get(variety_id) == last_harvest(db, variety_id)
    }
  }
}

pub proof fn latest_is_last_harvest(db: State, years: Years) {
  require are_typed_or_counted(db, years) and leave_out_no_harvest(db, years)
  claim are_last_harvests(db, years)
}

// The harm, which is that other seed makes a variety younger.
pub spec fn are_typed_or_counted(db: State, years: Years) -> Bool {
  every variety_id: Text {
    if db.varieties.row(variety_id) is some(variety) {
      years.get(variety_id) is some(year)
        and variety.harvest_year <= year
        and (year == variety.harvest_year or counts_in(db, variety_id, year))
    }
  }
}

pub spec fn leave_out_no_harvest(db: State, years: Years) -> Bool {
  every variety_id: Text {
    every counted: Int {
      if counts_in(db, variety_id, counted) {
        years.get(variety_id) is some(year) and counted <= year
      }
    }
  }
}

pub spec fn true_verdict(db: State, turn: Turn, report: Report) -> Verdict {
  if report.outcome is not :seed(_) { return :no_seed }
  if meets_any(db, turn) { return :crossed }
  if report.is_accepted { :counts } else { :not_accepted }
}

// They're every turn that flowers, and no other.
pub spec fn lists_flowering(db: State, blooms: [Bloom], neighbors: Neighbors) -> Bool {
  (every bloom in blooms {
    db.turns.row(bloom.id) is some(turn) and does_flower(turn) and is_bloom_of(db, bloom, turn)
  })
    and (every id: Text {
      if db.turns.row(id) is some(turn) and does_flower(turn) {
        any bloom in blooms { bloom.id == id }
      }
    })
    and every pair: (Text, Text) { neighbors.has(pair) == (db.neighbors.row(pair) is not none) }
}
