// Reminds growers, once, of a finished turn that has no report.
import json { Json }
import time { Date }
import server/jobs
import ./daily
import ./grower_mail { Letter, describe_turn }
import ./state { State, Turn, for_good, while_due }
import ./today { today }

const days_to_wait = 60

// The mail is written when it's sent, and there's none if the turn has been reported by then.
data Notice { grower_id: Text, turn_id: Text }

Notice is Json { is_saved = true }

data Notices {}

Notices is jobs.Queue {
  name = "report reminders"
  Value = Notice
}

pub fn queue_daily() {
  daily.run((db, tx) => {
    for (turn_id, turn) in take_due(edit db, tx.now) {
      for grower_id in db.growers_of(turn.garden_id) {
        Notices {}.add(edit tx, "", Notice { grower_id, turn_id })
      }
    }
  })
}

// Returns the turns whose reminders have fallen due since the last call, however long ago that was.
fn take_due(edit db: State, now: Moment) -> List<(Text, Turn)> {
  through = due_through(now)
  var due = List<(Text, Turn)>()
  for (id, turn) in db.turns.all().to_list() {
    if not turn.flowers() or through < turn.period.last {
      // If only a clock that was ahead made it due, it may yet need one.
      if db.reminded.get(id) == while_due { db.reminded.remove(id) }
    } else if not db.reminded.has(id) {
      is_needed = not db.reports.has(id) and not db.growers_of(turn.garden_id).is_empty()
      db.reminded.put(id, if is_needed { for_good } else { while_due })
      if is_needed { due.push((id, turn)) }
    }
  }

  due
}

// A turn's reminder has fallen due if its last day was this or earlier.
pub fn due_through(now: Moment) -> Date {
  today(now).plus_days(-days_to_wait) else panic("the calendar goes back further")
}

pub fn send_queued() { grower_mail.send_queued(Notices {}, letter) }

const subject = "O que deu o seu turno? / What did your turn give?"

fn letter(db: State, notice: Notice, _: Date) -> Letter {
  Letter { grower_id: notice.grower_id, subject, lines: summary(db, notice) }
}

fn summary(db: State, notice: Notice) -> List<Text> {
  turn = db.known_turn(notice.turn_id)
  if db.reports.has(notice.turn_id) or not db.grows_in(notice.grower_id, turn.garden_id) {
    return []
  }

  [
    "Sem relatório / Not reported: {describe_turn(db, turn)}",
    "Diga se guardou semente ou não. / Please say whether or not you saved seed.",
  ]
}
