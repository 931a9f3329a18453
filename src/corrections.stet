// A steward's corrections to the records. One by which held turns would cross waits for them, and
// meanwhile counts for every request.
part correction_list

import calls
import json { Json }
import time { Date }
import server/backend { Staff, Tx }
import ./correction_spec {
  blocked_means_held_up, held_ones_still_wait, is_held_up, is_settled, only_take_effect,
  taking_effect_is_safe, waits,
}
import ./crossing { Bloom, Neighbors, would_cross }
import ./harvests
import ./plan
import ./plan_spec { none_are_brought_together }
import ./state { FormerSpecies, State }
import ./today { today }

// `close` has the gardens' ids, with the lower first.
pub type Correction = close(pair: (Text, Text)) | species(variety_id: Text, species_id: Text)

pub Correction is Json

// A screen that's out of date mustn't undo one that has taken effect.
export mutation drop(_: Staff, edit db: State, edit tx: Tx, correction: Correction) {
  claim identical(db.turns, old db.turns)
  claim if succeeds {
    is_settled(db, today(old tx.now)) and not waits(db, correction)
  }

  if held_up_by(db, correction, today(tx.now)).is_empty() {
    fail calls.invalid("That correction is no longer waiting.")
  }

  match correction {
    :close(pair) => db.neighbors.remove(pair)
    :species(variety_id, _) =>
      _ = db.varieties.update(variety_id, it => { it.waiting_species_id = none })
  }

  settle(edit db, today(tx.now))
}

// Whether the records still say so, be it waiting or in effect.
pub fn stands(db: State, correction: Correction) -> Bool {
  match correction {
    :close(pair) => db.neighbors.has(pair)
    :species(variety_id, species_id) =>
      db.varieties.get(variety_id) is some(variety) and variety.species_ids().has(species_id)
  }
}

// Each two turns that it's waiting for. There are none if it isn't waiting.
pub fn held_up_by(db: State, correction: Correction, this_day: Date) -> List<(Bloom, Bloom)> {
  if not waiting(db).has(correction) { return [] }
  holdups(correction, plan.held_turns(db, this_day), db.neighbor_pairs())
}

// Puts into effect each one that nothing holds up. Call this after any change that may free one.
pub fn settle(edit db: State, this_day: Date) {
  claim only_take_effect(old db, db) and is_settled(db, this_day)
  claim none_are_brought_together(old db, db, this_day)

  dated = depending_on_the_date(db)

  // A variety that leaves a species can free another correction, so this may take several rounds.
  loop {
    invariant only_take_effect(old db, db)
    invariant none_are_brought_together(old db, db, this_day)

    ready = unblocked(db, this_day)
    if ready.is_empty() { return }
    spec start = db
    for correction in ready {
      invariant only_take_effect(start, db) and held_ones_still_wait(start, db, this_day)

      if dated.has(correction) { note_day(edit db, correction, this_day) }
      take_effect(edit db, correction)
    }

    proof taking_effect_is_safe(start, db, this_day)
  }
}

fn waiting(db: State) -> List<Correction> {
  claim every correction: Correction { result.has(correction) == waits(db, correction) }

  pairs = db.neighbors.all().keys().filter(pair => db.neighbors.get(pair) == false)
  varieties = db.varieties.all().to_list()
  closes = pairs.map(pair => Correction.close(pair))
  moves =
    varieties.filter_map(((id, variety)) => Correction.species(id, try variety.waiting_species_id))
  prove every pair: (Text, Text) {
    closes.has(:close(pair)) == (db.neighbors.row(pair) == false)
  }

  prove every (id, variety) in varieties {
    if variety.waiting_species_id is some(species_id) { moves.has(:species(id, species_id)) }
  }

  closes + moves
}

fn unblocked(db: State, this_day: Date) -> List<Correction> {
  claim every correction: Correction {
    result.has(correction) == (waits(db, correction) and not is_held_up(db, this_day, correction))
  }

  all_waiting = waiting(db)
  if all_waiting.is_empty() { return [] }
  (held, neighbors) = (plan.held_turns(db, this_day), db.neighbor_pairs())
  prove every it: Correction {
    is_blocked(it, held, neighbors) == is_held_up(db, this_day, it)
  } by {
    blocked_means_held_up(db, this_day, it, held, neighbors)
  }

  all_waiting.filter(it => not is_blocked(it, held, neighbors))
}

// The waiting ones that some turns cross by, even turns that the clock says are over.
fn depending_on_the_date(db: State) -> List<Correction> {
  all_waiting = waiting(db)
  if all_waiting.is_empty() { return [] }
  flowering = plan.blooms(db, harvests.last_harvests(db), turn => turn.flowers())
  neighbors = db.neighbor_pairs()
  all_waiting.filter(it => is_blocked(it, flowering, neighbors))
}

// Whether two of the held turns would cross by it. The other waiting corrections count too, so two
// turns that cross only by two corrections hold up both.
pub fn is_blocked(correction: Correction, held: [Bloom], neighbors: Neighbors) -> Bool {
  held.any(
    a => correction.is_about(a)
      and held.any(b => correction.brings_near(b) and would_cross(a, b, neighbors))
  )
}

// Each two that would.
fn holdups(correction: Correction, held: [Bloom], neighbors: Neighbors) -> List<(Bloom, Bloom)> {
  others = held.filter(it => correction.brings_near(it))
  held
    .filter(it => correction.is_about(it))
    .flat_map(one => crossing.clashes(one, others, neighbors).map(other => (one, other)))
}

// A correction brings the turns that it's about near to some others.
pub fn Correction.is_about(self, turn: Bloom) -> Bool {
  match self {
    :close((garden_id, _)) => turn.garden_id == garden_id
    :species(variety_id, _) => turn.variety_id == variety_id
  }
}

pub fn Correction.brings_near(self, turn: Bloom) -> Bool {
  match self {
    :close((_, garden_id)) => turn.garden_id == garden_id
    :species(_, species_id) => turn.is_of(species_id)
  }
}

fn note_day(edit db: State, correction: Correction, this_day: Date) {
  match correction {
    :close(pair) => db.close_since.put(pair, this_day)
    :species(variety_id, _) => {
      species_id = db.known_variety(variety_id).species_id
      db.former_species.put(variety_id, FormerSpecies { species_id, until: this_day })
    }
  }
}

fn take_effect(edit db: State, correction: Correction) {
  match correction {
    :close(pair) => db.neighbors.put(pair, true)
    :species(variety_id, species_id) => _ = db.varieties.update(variety_id, variety => {
      variety.species_id = species_id
      variety.waiting_species_id = none
    })
  }
}
