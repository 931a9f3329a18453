// A steward's corrections to the records. One by which held turns would cross waits for them, and
// meanwhile counts for every request.
import calls
import json { Json }
import time { Date }
import server/backend { Now, Staff, Tx, User }
import server/jobs
import ./access
import ./crossing { Bloom, Neighbors }
import ./plan
import ./state { State, database }
import ./today { lisbon, today }
import ./turns { Crop }
import ./turns

// `close` has the gardens' ids, with the lower first.
pub type Correction = close(pair: (Text, Text)) | species(variety_id: Text, species_id: Text)

pub Correction is Json

// The same, by the names that people know. A species has its botanical name, which is its own.
pub type Named = close(garden: Text, other: Text) | species(variety: Text, species: Text)

pub data ListedCorrection {
  correction: Correction,
  named: Named,
  turns: List<Crop>,  // Those that hold it up, in the order of their first days.
}

export query list(user: User, db: State, now: Now) -> List<ListedCorrection> {
  _ = access.member(user)
  all_waiting = waiting(db)
  if all_waiting.is_empty() { return [] }
  (held, neighbors) = (plan.held_turns(db, today(now)), db.neighbor_pairs())
  all_waiting.map(correction => {
    ids = Set.of(holdups(correction, held, neighbors).flat_map(((a, b)) => [a.id, b.id]))
    crops = held.filter(it => ids.has(it.id)).map(it => turns.crop_of(db, it))
    ListedCorrection {
      correction,
      named: names_in(db, correction),
      turns: crops.sorted_by(it => it.period.first),
    }
  })
}

// A screen that's out of date mustn't undo one that has taken effect.
export mutation drop(_: Staff, edit db: State, edit tx: Tx, correction: Correction) {
  if held_up_by(db, correction, today(tx.now)).is_empty() {
    fail calls.invalid("That correction is no longer waiting.")
  }

  match correction {
    :close(pair) => db.neighbors.remove(pair)
    :species(variety_id, _) =>
      _ = db.varieties.update(variety_id, it => { it.waiting_species_id = none })
  }

  settle(edit db, today(tx.now))
}

pub fn names_in(db: State, correction: Correction) -> Named {
  match correction {
    :close((a, b)) => :close(garden_name(db, a), garden_name(db, b))
    :species(variety_id, species_id) => :species(
      db.varieties.get(variety_id)?.name else panic("a turn's variety exists"),
      db.species.get(species_id)?.botanical_name else panic("a variety's species exists"),
    )
  }
}

fn garden_name(db: State, id: Text) -> Text {
  db.gardens.get(id)?.name else panic("a turn's garden exists")
}

// Each two turns that it's waiting for. There are none if it isn't waiting.
pub fn held_up_by(db: State, correction: Correction, this_day: Date) -> List<(Bloom, Bloom)> {
  if not waiting(db).has(correction) { return [] }
  holdups(correction, plan.held_turns(db, this_day), db.neighbor_pairs())
}

// Puts into effect each one that nothing holds up. Call this after any change that may free one.
pub fn settle(edit db: State, this_day: Date) {
  // A variety that leaves a species can free another correction, so this may take several rounds.
  loop {
    ready = unblocked(db, this_day)
    if ready.is_empty() { return }
    for correction in ready { take_effect(edit db, correction) }
  }
}

// Turns end at midnight. If this runs late, a correction just goes on counting as it did.
pub fn settle_daily() {
  jobs.daily(database, "settle corrections", lisbon(), (db, tx) => settle(edit db, today(tx.now)))
}

fn waiting(db: State) -> List<Correction> {
  pairs = db.neighbors.all().to_list().filter(((_, is_in_effect)) => not is_in_effect)
  pairs.map(((pair, _)) => Correction.close(pair)) + db.varieties.all()
    .to_list()
    .filter_map(((id, variety)) => Correction.species(id, try variety.waiting_species_id))
}

fn unblocked(db: State, this_day: Date) -> List<Correction> {
  all_waiting = waiting(db)
  if all_waiting.is_empty() { return [] }
  (held, neighbors) = (plan.held_turns(db, this_day), db.neighbor_pairs())
  all_waiting.filter(it => holdups(it, held, neighbors).is_empty())
}

// Each two of the held turns that would cross by it. The other waiting corrections count too, so
// two turns that cross only by two corrections hold up both.
fn holdups(correction: Correction, held: [Bloom], neighbors: Neighbors) -> List<(Bloom, Bloom)> {
  (ones, others) = match correction {
    :close((a, b)) => (held.filter(it => it.garden_id == a), held.filter(it => it.garden_id == b))
    :species(variety_id, species_id) =>
      (held.filter(it => it.variety_id == variety_id), held.filter(it => it.is_of(species_id)))
  }

  ones.flat_map(one => crossing.clashes(one, others, neighbors).map(other => (one, other)))
}

fn take_effect(edit db: State, correction: Correction) {
  match correction {
    :close(pair) => db.neighbors.put(pair, true)
    :species(variety_id, species_id) => _ = db.varieties.update(variety_id, variety => {
      variety.species_id = species_id
      variety.waiting_species_id = none
    })
  }
}
