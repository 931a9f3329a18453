// A steward's corrections to the records. One by which held turns would cross waits for them, and
// meanwhile counts for every request. Those turns are said to hold it up.
part correction_list

import calls
import json { Json }
import time { Date }
import server/backend { Staff, Tx }
import ./correction_mail
import ./correction_spec {
  held_ones_still_wait, held_up_means_some_cross, is_held_up, is_settled, only_take_effect,
  some_cross_by, taking_effect_is_safe, waits,
}
import ./crossing { Bloom, Neighbors }
import ./harvests
import ./plan
import ./plan_spec { none_are_brought_together }
import ./state { FormerSpecies, State, close_and_waiting, close_in_effect }
import ./today { today }

// `close` has the gardens' ids, with the lower first.
pub type Correction = close(pair: (Text, Text)) | species(variety_id: Text, species_id: Text)

pub Correction is Json

// ## Which turns cross by one

// Each two of `turns` that would cross by it. The other waiting corrections count too, so two turns
// that cross only by two corrections hold up both.
pub fn Correction.crossing_pairs(
  self,
  turns: [Bloom],
  neighbors: Neighbors,
) -> List<(Bloom, Bloom)> {
  claim result.is_empty() == not some_cross_by(self, turns, neighbors)

  others = turns.filter(it => @brings_near(it))
  turns
    .filter(it => @is_about(it))
    .flat_map(one => crossing.clashes(one, others, neighbors).map(other => (one, other)))
}

// A correction brings the turns that it's about near to some others.
pub fn Correction.is_about(self, turn: Bloom) -> Bool {
  match self {
    :close((garden_id, _)) => turn.garden_id == garden_id
    :species(variety_id, _) => turn.variety_id == variety_id
  }
}

pub fn Correction.brings_near(self, turn: Bloom) -> Bool {
  match self {
    :close((_, garden_id)) => turn.garden_id == garden_id
    :species(_, species_id) => turn.is_of(species_id)
  }
}

// Each two held turns that it's waiting for. There are none if it isn't waiting.
pub fn held_up_by(db: State, correction: Correction, this_day: Date) -> List<(Bloom, Bloom)> {
  if not waiting(db).has(correction) { return [] }
  correction.crossing_pairs(plan.held_turns(db, this_day), db.neighbor_pairs())
}

// ## What the records say

// Whether the records still say so, be it waiting or in effect.
pub fn stands(db: State, correction: Correction) -> Bool {
  match correction {
    :close(pair) => db.neighbors.has(pair)
    :species(variety_id, species_id) =>
      db.varieties.get(variety_id) is some(variety) and variety.species_ids().has(species_id)
  }
}

fn waiting(db: State) -> List<Correction> {
  claim every correction: Correction { result.has(correction) == waits(db, correction) }

  pairs = db.neighbors.all().keys().filter(pair => db.neighbors.get(pair) == close_and_waiting)
  varieties = db.varieties.all().to_list()
  closes = pairs.map(pair => Correction.close(pair))
  moves =
    varieties.filter_map(((id, variety)) => Correction.species(id, try variety.waiting_species_id))
  prove every pair: (Text, Text) {
    closes.has(:close(pair)) == (db.neighbors.row(pair) == close_and_waiting)
  }

  prove every (id, variety) in varieties {
    if variety.waiting_species_id is some(species_id) { moves.has(:species(id, species_id)) }
  }

  closes + moves
}

// ## Making, dropping and settling them

// It begins by waiting, which is for no time if nothing holds it up. Whoever it affects is mailed.
pub fn make(edit db: State, edit tx: Tx, correction: Correction) {
  before = copy db
  match correction {
    :close(pair) => db.neighbors.put(pair, close_and_waiting)
    // This replaces any that's waiting, and going back to the species in effect leaves none.
    :species(variety_id, species_id) => _ = db.varieties.update(variety_id, it => {
      it.waiting_species_id = if species_id != it.species_id { some(species_id) } else { none }
    })
  }

  settle(edit db, today(tx.now))
  correction_mail.queue(before, db, edit tx, correction)
}

// A screen that's out of date mustn't undo one that has taken effect.
export mutation drop(_: Staff, edit db: State, edit tx: Tx, correction: Correction) {
  claim identical(db.turns, old db.turns)
  claim if succeeds {
    is_settled(db, today(old tx.now)) and not waits(db, correction)
  }

  if held_up_by(db, correction, today(tx.now)).is_empty() {
    fail calls.invalid("That correction is no longer waiting.")
  }

  match correction {
    :close(pair) => db.neighbors.remove(pair)
    :species(variety_id, _) =>
      _ = db.varieties.update(variety_id, it => { it.waiting_species_id = none })
  }

  settle(edit db, today(tx.now))
}

// Puts into effect each one that nothing holds up. Call this after any change that may free one.
pub fn settle(edit db: State, this_day: Date) {
  claim only_take_effect(old db, db) and is_settled(db, this_day)
  claim none_are_brought_together(old db, db, this_day)

  if waiting(db).is_empty() { return }
  flowering = harvests.flowering(db)

  // A variety that leaves a species can free another correction, so this may take several rounds.
  loop {
    invariant only_take_effect(old db, db)
    invariant none_are_brought_together(old db, db, this_day)

    ready = not_held_up(db, this_day)
    if ready.is_empty() { return }
    spec start = db
    for correction in ready {
      invariant only_take_effect(start, db) and held_ones_still_wait(start, db, this_day)

      // If any turns cross by it, it's free only because the clock says that they're over.
      if not correction.crossing_pairs(flowering.blooms, flowering.neighbors).is_empty() {
        note_day(edit db, correction, this_day)
      }

      take_effect(edit db, correction)
    }

    proof taking_effect_is_safe(start, db, this_day)
  }
}

fn not_held_up(db: State, this_day: Date) -> List<Correction> {
  claim every correction: Correction {
    result.has(correction) == (waits(db, correction) and not is_held_up(db, this_day, correction))
  }

  all_waiting = waiting(db)
  if all_waiting.is_empty() { return [] }
  (held, neighbors) = (plan.held_turns(db, this_day), db.neighbor_pairs())
  prove every it: Correction {
    some_cross_by(it, held, neighbors) == is_held_up(db, this_day, it)
  } by {
    held_up_means_some_cross(db, this_day, it, held, neighbors)
  }

  all_waiting.filter(it => it.crossing_pairs(held, neighbors).is_empty())
}

// So that src/wrong_clock.stet can undo it.
fn note_day(edit db: State, correction: Correction, this_day: Date) {
  match correction {
    :close(pair) => db.close_since.put(pair, this_day)
    :species(variety_id, _) => {
      species_id = db.known_variety(variety_id).species_id
      db.former_species.put(variety_id, FormerSpecies { species_id, until: this_day })
    }
  }
}

fn take_effect(edit db: State, correction: Correction) {
  match correction {
    :close(pair) => db.neighbors.put(pair, close_in_effect)
    :species(variety_id, species_id) => _ = db.varieties.update(variety_id, variety => {
      variety.species_id = species_id
      variety.waiting_species_id = none
    })
  }
}
