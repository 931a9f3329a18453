// A clock that's ahead lets corrections take effect while their turns are still to come. This
// undoes that once it's right.
import time { Date }
import ./correction_spec { only_wait_again }
import ./plan
import ./plan_spec { none_are_brought_together, some_are_together }
import ./state { State, Variety, close_and_waiting, pair_of }

// Some may then have nothing to wait for, so settle them before saving.
pub fn undo_early_corrections(edit db: State, this_day: Date) {
  claim only_wait_again(old db, db, this_day) and none_are_brought_together(old db, db, this_day)

  undo_closeness(edit db, this_day)

  // Turns may since have been confirmed that would cross in a variety's former species.
  var trial = copy db
  undo_species(edit trial, this_day)
  if plan.brings_none_together(db, trial, this_day) { db = trial }

  make_gardens_wait_where_turns_cross(edit db, this_day)
}

// The same, for reading.
pub fn as_of(take db: State, this_day: Date) -> State {
  undo_early_corrections(edit db, this_day)
  db
}

fn undo_closeness(edit db: State, this_day: Date) {
  claim identical(db, State { ..old db, neighbors: db.neighbors, close_since: db.close_since })
  claim only_wait_again(old db, db, this_day) and none_are_brought_together(old db, db, this_day)

  for (pair, since) in db.close_since.all().to_list() {
    invariant only_wait_again(old db, db, this_day)

    if since <= this_day { continue }
    db.close_since.remove(pair)
    make_wait(edit db, pair)
  }
}

fn make_wait(edit db: State, pair: (Text, Text)) {
  if db.neighbors.has(pair) { db.neighbors.put(pair, close_and_waiting) }
}

fn undo_species(edit db: State, this_day: Date) {
  claim identical(db, State {
    ..old db,
    varieties: db.varieties,
    former_species: db.former_species,
  })

  claim only_wait_again(old db, db, this_day)

  for (id, former) in db.former_species.all().to_list() {
    invariant only_wait_again(old db, db, this_day)

    if former.until <= this_day { continue }
    db.former_species.remove(id)
    variety = db.known_variety(id)
    (species_id, chosen) = (former.species_id, variety.chosen_species_id())
    if species_id != chosen and db.species.has(species_id) {
      db.varieties.put(id, Variety { ..variety, species_id, waiting_species_id: chosen })
    }
  }
}

// Turns still cross if a species couldn't be undone, or if an earlier release let a correction take
// effect without saving the day. Their gardens' being close then waits for them.
fn make_gardens_wait_where_turns_cross(edit db: State, this_day: Date) {
  claim identical(db, State { ..old db, neighbors: db.neighbors })
  claim none_are_brought_together(old db, db, this_day)
  claim every pair: (Text, Text) {
    db.neighbors.row(pair) == (old db).neighbors.row(pair)
      or ((old db).neighbors.row(pair) is not none
        and db.neighbors.row(pair) == close_and_waiting
        and some_are_together(old db, this_day))
  }

  for (id, other_id) in plan.crossing_turns(db, this_day) {
    make_wait(edit db, pair_of(db.known_turn(id).garden_id, db.known_turn(other_id).garden_id))
  }
}
