// Work that goes by the date. `jobs.daily` wouldn't do, since it doesn't run when a clock that was
// wrong is put right.
import tasks
import time { Date }
import server/rules { no_caller }
import server/saved_state
import ./corrections
import ./state { State, database }
import ./today { today }
import ./wrong_clock

// Turns end at midnight. If this runs late, a correction just goes on counting as it did.
pub fn settle_corrections() {
  run((db, tx) => {
    wrong_clock.undo_early_corrections(edit db, today(tx.now))
    corrections.settle(edit db, today(tx.now))
  })
}

// Makes the change `step` now, and again whenever the date changes either way, until the server
// stops. It has to be safe to repeat.
pub fn run(step: saved_state.Edit<State>) {
  var done_for: Date? = none
  loop {
    if done_for != today(Clock.now()) {
      done_for = database.change(no_caller(), (db, tx) => {
        step(edit db, edit tx)
        today(tx.now)
      })
    }

    if tasks.sleep(1s) is not :woke { return }
  }
}
