// The rules for corrections that wait, in terms of the saved rows, for claims. None of this ever
// runs.
import time { Date }
import ./corrections { Correction }
import ./crossing { Bloom, Neighbors, crosses }
import ./plan_spec {
  are_together, is_held, is_of, lists_held, none_are_brought_together, some_are_together,
  turns_cross,
}
import ./state { State, Variety, close_and_waiting, close_in_effect }

pub spec fn waits(db: State, correction: Correction) -> Bool {
  match correction {
    :close(pair) => db.neighbors.row(pair) == close_and_waiting
    :species(id, species_id) =>
      db.varieties.row(id) is some(variety) and variety.waiting_species_id == species_id
  }
}

// Whether the turns that are saved under `i` and `j` are held, and would cross by it.
pub spec fn cross_by(db: State, today: Date, correction: Correction, i: Text, j: Text) -> Bool {
  db.turns.row(i) is some(a)
    and db.turns.row(j) is some(b)
    and is_held(a, today)
    and is_held(b, today)
    and turns_cross(db, a, b)
    and match correction {
      :close(pair) => a.garden_id == pair.0 and b.garden_id == pair.1
      :species(id, species_id) => a.variety_id == id
        and db.varieties.row(b.variety_id) is some(other)
        and is_of(other, species_id)
    }
}

pub spec fn is_held_up(db: State, today: Date, correction: Correction) -> Bool {
  any i: Text {
    any j: Text { cross_by(db, today, correction, i, j) }
  }
}

// None is left waiting without cause.
pub spec fn is_settled(db: State, today: Date) -> Bool {
  every correction: Correction {
    if waits(db, correction) { is_held_up(db, today, correction) }
  }
}

spec fn differ_only_in_corrections(before: State, after: State) -> Bool {
  identical(after, State {
    ..before,
    neighbors: after.neighbors,
    varieties: after.varieties,
    close_since: after.close_since,
    former_species: after.former_species,
  })
}

// Nothing has changed, except that corrections which were waiting may have taken effect.
pub spec fn only_take_effect(before: State, after: State) -> Bool {
  differ_only_in_corrections(before, after)
    and (every pair: (Text, Text) {
      after.neighbors.row(pair) == before.neighbors.row(pair)
        or (before.neighbors.row(pair) == close_and_waiting
          and after.neighbors.row(pair) == close_in_effect)
    })
    and every id: Text {
      after.varieties.row(id) == before.varieties.row(id)
        or (before.varieties.row(id) is some(variety)
          and variety.waiting_species_id is some(species_id)
          and after.varieties.row(id)
            == Variety { ..variety, species_id, waiting_species_id: none })
    }
}

// Nothing has changed, except that corrections which took effect too early may be waiting again.
pub spec fn only_wait_again(before: State, after: State, today: Date) -> Bool {
  differ_only_in_corrections(before, after)
    and (every pair: (Text, Text) {
      after.neighbors.row(pair) == before.neighbors.row(pair)
        or (before.neighbors.row(pair) is not none
          and after.neighbors.row(pair) == close_and_waiting
          and was_close_too_early(before, today, pair))
    })
    and every id: Text {
      after.varieties.row(id) == before.varieties.row(id)
        or (before.varieties.row(id) is some(variety)
          and before.former_species.row(id) is some(former)
          and today < former.until
          and after.varieties.row(id) == Variety {
            ..variety,
            species_id: former.species_id,
            waiting_species_id: variety.waiting_species_id else variety.species_id,
          })
    }
}

// If its day wasn't saved, the only sign is that some held turns are together.
spec fn was_close_too_early(db: State, today: Date, pair: (Text, Text)) -> Bool {
  (db.close_since.row(pair) is some(since) and today < since) or some_are_together(db, today)
}

pub spec fn held_ones_still_wait(before: State, after: State, today: Date) -> Bool {
  every correction: Correction {
    if waits(before, correction) and is_held_up(before, today, correction) {
      waits(after, correction)
    }
  }
}

// However many take effect at once, they bring no held turns together if none was held up.
pub proof fn taking_effect_is_safe(before: State, after: State, today: Date) {
  require only_take_effect(before, after) and held_ones_still_wait(before, after, today)
  claim none_are_brought_together(before, after, today)

  prove every i: Text {
    every j: Text {
      if are_together(after, today, i, j) { are_together(before, today, i, j) }
    }
  } by {
    no_new_crossing(before, after, today, i, j)
  }
}

proof fn no_new_crossing(before: State, after: State, today: Date, i: Text, j: Text) {
  require only_take_effect(before, after) and held_ones_still_wait(before, after, today)
  claim if are_together(after, today, i, j) { are_together(before, today, i, j) }

  if not are_together(after, today, i, j) { return }
  a = after.turns.row(i) else return
  b = after.turns.row(j) else return
  species_id = after.varieties.row(a.variety_id)?.species_id else return
  prove turns_cross(before, a, b) and turns_cross(before, b, a)
  prove cross_by(before, today, :close((a.garden_id, b.garden_id)), i, j)
  prove cross_by(before, today, :close((b.garden_id, a.garden_id)), j, i)
  prove cross_by(before, today, :species(a.variety_id, species_id), i, j)
  prove cross_by(before, today, :species(b.variety_id, species_id), j, i)
}

// Whether two of `turns` would cross by it.
pub spec fn some_cross_by(correction: Correction, turns: [Bloom], neighbors: Neighbors) -> Bool {
  any a in turns {
    any b in turns {
      correction.is_about(a) and correction.brings_near(b) and crosses(a, b, neighbors)
    }
  }
}

pub proof fn held_up_means_some_cross(
  db: State,
  today: Date,
  correction: Correction,
  held: [Bloom],
  neighbors: Neighbors,
) {
  require lists_held(db, today, held)
  require every pair: (Text, Text) { neighbors.has(pair) == (db.neighbors.row(pair) is not none) }
  claim some_cross_by(correction, held, neighbors) == is_held_up(db, today, correction)

  prove every a in held {
    every b in held {
      cross_by(db, today, correction, a.id, b.id)
        == (correction.is_about(a) and correction.brings_near(b) and crosses(a, b, neighbors))
    }
  }
}
