// Reminds growers, once, of a finished turn that has no report.
import json { Json }
import time { Date }
import server/jobs
import server/rules { no_caller }
import ./grower_mail { Letter, describe_turn }
import ./state { State, Turn, database }
import ./today { lisbon, today }

const days_to_wait = 60

// The mail is written when it's sent, and there's none if the turn has been reported by then.
data Notice { grower_id: Text, turn_id: Text }

Notice is Json { is_saved = true }

data Notices {}

Notices is jobs.Queue {
  name = "report reminders"
  Value = Notice
}

// Call this before serving.
pub fn begin() {
  if database.state().reminded_through is not none { return }
  database.change(no_caller(), (db, tx) => let_off_finished(edit db, tx.now))
}

// Turns that finished when there were no reports get no reminder.
fn let_off_finished(edit db: State, now: Moment) { db.reminded_through = days_ago(now, 1) }

pub fn queue_daily() {
  jobs.daily(database, "remind growers to report", lisbon(), (db, tx) => {
    for (turn_id, turn) in take_due(edit db, tx.now) {
      for grower_id in db.growers_of(turn.garden_id) {
        Notices {}.add(edit tx, "", Notice { grower_id, turn_id })
      }
    }
  })
}

// Returns the turns whose reminders have fallen due since the last call, however long ago that was.
fn take_due(edit db: State, now: Moment) -> List<(Text, Turn)> {
  done_through = db.reminded_through else panic("it's set before the server starts")
  due_through = days_ago(now, days_to_wait)
  if due_through <= done_through { return [] }
  db.reminded_through = due_through
  db.turns.all().to_list().filter(((id, turn)) => {
    turn.flowers() and done_through < turn.period.last <= due_through and not db.reports.has(id)
  })
}

fn days_ago(now: Moment, count: Int) -> Date {
  today(now).plus_days(-count) else panic("the calendar goes back further")
}

pub fn send_queued() { grower_mail.send_queued(Notices {}, letter) }

const subject = "O que deu o seu turno? / What did your turn give?"

fn letter(db: State, notice: Notice, _: Date) -> Letter {
  Letter { grower_id: notice.grower_id, subject, lines: summary(db, notice) }
}

fn summary(db: State, notice: Notice) -> List<Text> {
  turn = db.turns.get(notice.turn_id) else panic("a turn that was confirmed is never removed")
  if db.reports.has(notice.turn_id) or not db.grows_in(notice.grower_id, turn.garden_id) {
    return []
  }

  [
    "Sem relatório / Not reported: {describe_turn(db, turn)}",
    "Diga se guardou semente ou não. / Please say whether or not you saved seed.",
  ]
}
