// What's done just once, to data that an earlier release saved.
import server/rules { no_caller }
import ./reminder_mail
import ./state { State, database, for_good }
import ./today { today }

// Call this before serving.
pub fn run() {
  if database.state().has_let_off_finished { return }
  database.change(no_caller(), (db, tx) => let_off_finished(edit db, tx.now))
}

// Turns that finished when there were no reports get no reminder, and nor do those that an earlier
// release reminded. If its day for those hasn't passed, that came from a clock that was ahead.
fn let_off_finished(edit db: State, now: Moment) {
  yesterday = today(now).plus_days(-1) else panic("the calendar goes back further")
  saved = db.reminded_through else yesterday
  through = if saved < today(now) { saved } else { reminder_mail.due_through(now) }
  for (id, turn) in db.turns.all().to_list() {
    if turn.flowers() and turn.period.last <= through { db.reminded.put(id, for_good) }
  }

  db.has_let_off_finished = true
}
