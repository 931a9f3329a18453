// The brief's rules in terms of the saved rows, for claims. None of this ever runs.
import time { Date }
import ./crossing { Bloom }
import ./harvest_spec { does_flower, last_harvest }
import ./plan { Plan, current }
import ./state { State, Turn, Variety, close_in_effect }

// Whether the turns that are saved under `i` and `j` are held and would cross, other than by a
// correction that's waiting.
pub spec fn are_together(db: State, today: Date, i: Text, j: Text) -> Bool {
  db.turns.row(i) is some(a)
    and db.turns.row(j) is some(b)
    and is_held(a, today)
    and is_held(b, today)
    and cross_in_effect(db, a, b)
}

pub spec fn some_are_together(db: State, today: Date) -> Bool {
  any i: Text {
    any j: Text { are_together(db, today, i, j) }
  }
}

pub spec fn none_are_brought_together(before: State, after: State, today: Date) -> Bool {
  every i: Text {
    every j: Text {
      if are_together(after, today, i, j) { are_together(before, today, i, j) }
    }
  }
}

// It's confirmed or was given back in flower, and its last day hasn't passed.
pub spec fn is_held(turn: Turn, today: Date) -> Bool {
  (turn.stage is :confirmed or (turn.stage is :given_back and turn.cut_from is not none))
    and today <= turn.period.last
}

// It's a request that can still be granted. This restates `Turn.is_open`.
pub spec fn is_open(turn: Turn, today: Date) -> Bool {
  turn.stage is :requested and today <= turn.period.first
}

// This goes by all that the stewards have said, whether it has taken effect or is waiting.
pub spec fn turns_cross(db: State, a: Turn, b: Turn) -> Bool {
  a.variety_id != b.variety_id
    and db.varieties.row(a.variety_id) is some(one)
    and db.varieties.row(b.variety_id) is some(other)
    and (is_of(other, one.species_id) or (one.waiting_species_id is some(id) and is_of(other, id)))
    and a.period.first <= b.period.last
    and b.period.first <= a.period.last
    and (a.garden_id == b.garden_id
      or db.neighbors.row((a.garden_id, b.garden_id)) is not none
      or db.neighbors.row((b.garden_id, a.garden_id)) is not none)
}

pub spec fn is_of(variety: Variety, species_id: Text) -> Bool {
  variety.species_id == species_id or variety.waiting_species_id == species_id
}

// This leaves out the corrections that are waiting.
pub spec fn cross_in_effect(db: State, a: Turn, b: Turn) -> Bool {
  turns_cross(db, a, b)
    and db.varieties.row(a.variety_id)?.species_id == db.varieties.row(b.variety_id)?.species_id
    and (a.garden_id == b.garden_id
      or db.neighbors.row((a.garden_id, b.garden_id)) == close_in_effect
      or db.neighbors.row((b.garden_id, a.garden_id)) == close_in_effect)
}

// No turn is confirmed that would cross with a held one, even by a correction that's waiting.
pub spec fn none_is_confirmed_to_cross(before: State, after: State, today: Date) -> Bool {
  every i: Text {
    every j: Text {
      if after.turns.row(i) is some(turn)
          and turn.stage is :confirmed
          and before.turns.row(i)?.stage != :confirmed
          and after.turns.row(j) is some(other)
          and is_held(other, today) {
        not turns_cross(after, turn, other)
      }
    }
  }
}

// No confirmed turn gains a day on which it would cross with another that flowers, even by a
// correction that's waiting.
pub spec fn no_added_day_crosses(before: State, after: State) -> Bool {
  every i: Text {
    every j: Text {
      if before.turns.row(i) is some(was)
          and was.stage is :confirmed
          and after.turns.row(i) is some(turn)
          and after.turns.row(j) is some(other)
          and does_flower(other)
          and turns_cross(after, turn, other) {
        turn.period.last <= was.period.last or other.period.last <= was.period.last
      }
    }
  }
}

// Whatever becomes of a turn that's in flower, it goes on holding each of its days up to today.
pub spec fn days_in_flower_stay_held(before: State, after: State, today: Date) -> Bool {
  every id: Text {
    if before.turns.row(id) is some(was) and is_held(was, today) and was.period.first <= today {
      after.turns.row(id) is some(turn)
        and is_held(turn, today)
        and turn.period.first == was.period.first
        and turn.garden_id == was.garden_id
        and turn.variety_id == was.variety_id
    }
  }
}

// ## The proposal

pub spec fn grants(plan: Plan, id: Text) -> Bool {
  any bloom in plan.proposal.granted { bloom.id == id }
}

// Whether the turn that's saved under `id` is held or proposed, and would cross with `request`.
pub spec fn is_in_the_way(db: State, today: Date, plan: Plan, id: Text, request: Turn) -> Bool {
  db.turns.row(id) is some(other)
    and (is_held(other, today) or grants(plan, id))
    and turns_cross(db, request, other)
}

pub spec fn has_older_seed(db: State, a: Turn, b: Turn) -> Bool {
  last_harvest(db, a.variety_id) is some(one)
    and last_harvest(db, b.variety_id) is some(other)
    and one < other
}

pub spec fn goes_before(db: State, a: Turn, b: Turn) -> Bool {
  has_older_seed(db, a, b) or (not has_older_seed(db, b, a) and a.asked_at <= b.asked_at)
}

// Only open requests are granted, and only if nothing is in their way.
pub spec fn grants_no_clash(db: State, today: Date, plan: Plan) -> Bool {
  every id: Text {
    if grants(plan, id) {
      db.turns.row(id) is some(request)
        and is_open(request, today)
        and every other_id: Text { not is_in_the_way(db, today, plan, other_id, request) }
    }
  }
}

// An open request is passed over only for a held turn, or for a granted one that goes before it.
pub spec fn favors_oldest_seed(db: State, today: Date, plan: Plan) -> Bool {
  every id: Text {
    if db.turns.row(id) is some(request) and is_open(request, today) and not grants(plan, id) {
      any other_id: Text {
        is_in_the_way(db, today, plan, other_id, request)
          and db.turns.row(other_id) is some(other)
          and (is_held(other, today) or goes_before(db, other, request))
      }
    }
  }
}

// The harm, said without any plan. If a request is confirmed over one with older seed, then that
// one had lost anyway, to a turn that was already held or to a request that goes before it.
pub spec fn no_older_seed_loses(before: State, after: State, today: Date) -> Bool {
  every winner_id: Text {
    every loser_id: Text {
      if before.turns.row(winner_id) is some(winner)
          and winner.stage is not :confirmed
          and after.turns.row(winner_id)?.stage == :confirmed
          and before.turns.row(loser_id) is some(loser)
          and is_open(loser, today)
          and turns_cross(before, loser, winner)
          and has_older_seed(before, loser, winner) {
        has_a_better_rival(before, today, loser)
      }
    }
  }
}

spec fn has_a_better_rival(db: State, today: Date, request: Turn) -> Bool {
  any id: Text {
    db.turns.row(id) is some(rival)
      and turns_cross(db, request, rival)
      and (is_held(rival, today) or (is_open(rival, today) and goes_before(db, rival, request)))
  }
}

// No confirmed turn gains a day on which it would cross with a proposed request whose seed is
// older.
pub spec fn no_older_seed_loses_a_day(before: State, after: State, today: Date) -> Bool {
  every i: Text {
    every j: Text {
      if before.turns.row(i) is some(was)
          and was.stage is :confirmed
          and after.turns.row(i) is some(turn)
          and was.period.last < turn.period.last
          and before.turns.row(j) is some(request)
          and grants(current(before, today), j)
          and has_older_seed(before, request, turn) {
        not turns_cross(before, turn, request)
      }
    }
  }
}

// Confirming any of what a fair plan grants does none of those harms.
pub proof fn confirming_is_safe(before: State, after: State, today: Date, plan: Plan) {
  require grants_no_clash(before, today, plan) and favors_oldest_seed(before, today, plan)
  require identical(after.varieties, before.varieties)
    and identical(after.neighbors, before.neighbors)
  require every id: Text {
    after.turns.row(id) == before.turns.row(id)
      or (grants(plan, id)
        and before.turns.row(id) is some(request)
        and after.turns.row(id) == Turn { ..request, stage: :confirmed })
  }

  claim none_are_brought_together(before, after, today)
  claim none_is_confirmed_to_cross(before, after, today)
  claim no_older_seed_loses(before, after, today)
}

// ## What the planner is given

// The plan has every held turn and every open request, and nothing else.
pub spec fn is_plan_of(db: State, today: Date, plan: Plan) -> Bool {
  lists_held(db, today, plan.held)
    and lists_open(db, today, plan.proposal.granted + plan.proposal.passed_over)
    and every pair: (Text, Text) {
      plan.neighbors.has(pair) == (db.neighbors.row(pair) is not none)
    }
}

pub spec fn lists_held(db: State, today: Date, blooms: [Bloom]) -> Bool {
  (every bloom in blooms {
    db.turns.row(bloom.id) is some(turn) and is_held(turn, today) and describes(db, bloom, turn)
  })
    and every id: Text {
      if db.turns.row(id) is some(turn) and is_held(turn, today) {
        any bloom in blooms { bloom.id == id }
      }
    }
}

pub spec fn lists_open(db: State, today: Date, blooms: [Bloom]) -> Bool {
  (every bloom in blooms {
    db.turns.row(bloom.id) is some(turn) and is_open(turn, today) and describes(db, bloom, turn)
  })
    and every id: Text {
      if db.turns.row(id) is some(turn) and is_open(turn, today) {
        any bloom in blooms { bloom.id == id }
      }
    }
}

// Whether the planner is given the truth about this turn.
pub spec fn describes(db: State, bloom: Bloom, turn: Turn) -> Bool {
  is_bloom_of(db, bloom, turn) and bloom.harvest_year == last_harvest(db, turn.variety_id)
}

// The same, apart from the age of its seed.
pub spec fn is_bloom_of(db: State, bloom: Bloom, turn: Turn) -> Bool {
  bloom.garden_id == turn.garden_id
    and bloom.variety_id == turn.variety_id
    and bloom.period == turn.period
    and bloom.asked_at == turn.asked_at
    and bloom.is_given_back == (turn.stage is :given_back)
    and db.varieties.row(turn.variety_id) is some(variety)
    and bloom.species_id == variety.species_id
    and bloom.waiting_species_id == variety.waiting_species_id
}
