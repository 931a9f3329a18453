// Tells growers that their confirmed turns would cross by a correction and are holding it up, or
// have crossed by it.
import json { Json }
import time { Date }
import server/backend { Tx }
import server/jobs
import ./corrections { Correction }
import ./grower_mail { Letter, describe, describe_turn }
import ./harvests
import ./plan
import ./state { State }
import ./today { today }
import ./wrong_clock

// The mail is written when it's sent, and leaves out whatever has stopped being true.
data Notice {
  grower_id: Text,
  correction: Correction,
  crossed_ids: List<Text> = [],  // Their turns that it made crossed.
}

Notice is Json { is_saved = true }

data Notices {}

Notices is jobs.Queue {
  name = "correction notices"
  Value = Notice
}

// Queues one mail for each grower of a turn that holds up this correction, or that it has made
// crossed. `before` doesn't have the correction yet, and `db` does.
pub fn queue(before: State, db: State, edit tx: Tx, correction: Correction) {
  this_day = today(tx.now)
  var notices = Map<Text, Notice>()
  pairs = corrections.held_up_by(db, correction, this_day)
  garden_ids = Set.of(pairs.flat_map(((a, b)) => [a.garden_id, b.garden_id]))
  for grower_id in garden_ids.keys().flat_map(id => db.growers_of(id)) {
    notices[grower_id] = Notice { grower_id, correction }
  }

  for id in made_crossed(before, db, correction, this_day) {
    for grower_id in db.growers_of(db.known_turn(id).garden_id) {
      notices.get_or_insert(grower_id, Notice { grower_id, correction }).crossed_ids.push(id)
    }
  }

  for _, notice in notices { Notices {}.add(edit tx, "", notice) }
}

fn made_crossed(before: State, db: State, correction: Correction, this_day: Date) -> List<Text> {
  crossed = harvests.crossed_turns(
    db,
    this_day,
    it => correction.is_about(it) or correction.brings_near(it),
  )
  already = harvests.crossed_turns(before, this_day, it => crossed.has(it.id))
  crossed.keys().filter(id => not already.has(id))
}

pub fn send_queued() { grower_mail.send_queued(Notices {}, letter) }

fn letter(saved: State, notice: Notice, this_day: Date) -> Letter {
  // The correction may have taken effect on a later day than the mail goes by.
  db = wrong_clock.as_of(copy saved, this_day)
  crossed = crossed_lines(db, notice, this_day)
  subject = if crossed.is_empty() {
    "Um turno seu cruzaria com outro / A turn of yours would cross with another"
  } else {
    "Um turno seu cruzou com outro / A turn of yours has crossed with another"
  }

  var lines = crossed + holdup_lines(db, notice, this_day)

  // A turn can still be crossed when a later correction has replaced this one.
  if not lines.is_empty() and corrections.stands(db, notice.correction) {
    lines.insert(0, heading(db, notice.correction))
  }

  Letter { grower_id: notice.grower_id, subject, lines }
}

fn crossed_lines(db: State, notice: Notice, this_day: Date) -> List<Text> {
  (flowering, years) = (harvests.flowering(db), harvests.last_harvests(db))
  var lines = List<Text>()
  for id in notice.crossed_ids {
    own = plan.bloom_of(db, years, id, db.known_turn(id))
    if not db.grows_in(notice.grower_id, own.garden_id) { continue }
    for other in flowering.crossings(db, own, this_day) {
      lines.push("O seu turno / Your turn: {describe(db, own)}")
      lines.push("  Cruzou com / Crossed with: {describe_turn(db, db.known_turn(other.turn_id))}")
      lines.push("  Dias em comum / Shared days: {other.days.first} – {other.days.last}")
    }
  }

  if lines.is_empty() { [] } else { lines + [crossed_closing] }
}

fn holdup_lines(db: State, notice: Notice, this_day: Date) -> List<Text> {
  var lines = List<Text>()
  for (a, b) in corrections.held_up_by(db, notice.correction, this_day) {
    (own, other) = if db.grows_in(notice.grower_id, a.garden_id) { (a, b) } else { (b, a) }
    if not db.grows_in(notice.grower_id, own.garden_id) { continue }
    lines.push("O seu turno / Your turn: {describe(db, own)}")
    lines.push("  Cruzaria com / Would cross with: {describe(db, other)}")
  }

  if lines.is_empty() { [] } else { lines + [holdup_closing] }
}

fn heading(db: State, correction: Correction) -> Text {
  match corrections.names_in(db, correction) {
    :close(garden, other) => "Afinal estão perto / These are close after all: {garden}, {other}"
    :species(variety, species) =>
      "Afinal é de outra espécie / This is of another species after all: {variety}, {species}"
  }
}

const crossed_closing =
  "A semente cruzada não conta como colheita. / Crossed seed doesn't count as a harvest."

const holdup_closing = "Os turnos confirmados mantêm-se, a menos que sejam devolvidos. / Confirmed turns stay unless they're given back."
