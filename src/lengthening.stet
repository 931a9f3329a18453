// Giving a turn that's still in flower a later last day.
import calls { Seen }
import time { Date }
import server/backend { Tx, User }
import ../share/period { Period }
import ./access
import ./crossing { Bloom }
import ./harvests { last_harvests }
import ./plan
import ./requests { max_days }
import ./state { State, Turn }
import ./today { today }
import ./turns { Terms, crop_of, terms_of }

const max_added_days = 21

export mutation lengthen(user: User, edit db: State, edit tx: Tx, seen: Seen<Terms>, last: Date) {
  id = seen.value.id
  saved = access.turn(db, access.member(user), id, :lengthen, today(tx.now))
  seen.check_unchanged(terms_of(id, saved))
  longer = lengthened(saved, last)
  check_added_days(db, id, saved, last, today(tx.now))
  db.turns.put(id, longer)
}

fn lengthened(turn: Turn, last: Date) -> Turn {
  if last <= turn.period.last {
    fail calls.invalid("Choose a day after the turn's last day.", "last")
  }

  if last.day_number() - turn.confirmed_last().day_number() > max_added_days {
    fail calls.invalid(
      "A turn can't go more than 21 days past the last day that was confirmed.",
      "last",
    )
  }

  period = Period { first: turn.period.first, last }
  if period.days() > max_days {
    fail calls.invalid("A turn can't last more than a year.", "last")
  }

  Turn { ..turn, period, lengthened_from: turn.confirmed_last() }
}

// The days that it already has may cross by a correction, which is no reason to refuse it others.
// So this brings no two turns together, and leaves no correction to settle.
fn check_added_days(db: State, id: Text, turn: Turn, last: Date, this_day: Date) {
  first = turn.period.last.plus_days(1) else panic("there's a later day")
  added = Bloom { ..plan.bloom_of(db, last_harvests(db), id, turn), period: Period { first, last } }
  clashes = crossing.clashes(added, plan.held_turns(db, this_day), db.neighbor_pairs())
  other = crop_of(db, clashes.min_by(it => it.period.first) else return)
  fail calls.invalid(
    `From {day} it would cross with {variety} in {garden}, which has a confirmed turn.`,
    "last",
  )
    .with_value("day", "{max(first, other.period.first)}")
    .with_value("variety", other.variety)
    .with_value("garden", other.garden)
}
