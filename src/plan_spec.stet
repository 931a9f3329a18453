// The brief's rule in terms of the saved rows, for claims. None of this ever runs.
import time { Date }
import ./crossing { Bloom }
import ./state { State, Turn }

// No two confirmed turns that aren't over would cross.
pub spec fn are_apart(db: State, today: Date) -> Bool {
  every i: Text {
    every j: Text {
      if db.turns.row(i) is some(a)
          and db.turns.row(j) is some(b)
          and is_held(a, today)
          and is_held(b, today) {
        not turns_cross(db, a, b)
      }
    }
  }
}

pub spec fn is_held(turn: Turn, today: Date) -> Bool {
  turn.stage is :confirmed and today <= turn.period.last
}

pub spec fn turns_cross(db: State, a: Turn, b: Turn) -> Bool {
  a.variety_id != b.variety_id
    and db.varieties.row(a.variety_id) is some(one)
    and db.varieties.row(b.variety_id) is some(other)
    and one.species_id == other.species_id
    and a.period.first <= b.period.last
    and b.period.first <= a.period.last
    and (a.garden_id == b.garden_id
      or db.neighbors.row((a.garden_id, b.garden_id)) is not none
      or db.neighbors.row((b.garden_id, a.garden_id)) is not none)
}

// Whether the planner is given the truth about this turn.
pub spec fn describes(db: State, bloom: Bloom, turn: Turn) -> Bool {
  bloom.garden_id == turn.garden_id
    and bloom.variety_id == turn.variety_id
    and bloom.period == turn.period
    and bloom.asked_at == turn.asked_at
    and db.varieties.row(turn.variety_id) is some(variety)
    and bloom.species_id == variety.species_id
    and bloom.harvest_year == variety.harvest_year
}
