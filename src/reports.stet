// What each finished turn gave. Its growers report that, and a steward accepts it.
import calls { Edit, Seen }
import time { Date }
import server/backend { Now, Staff, Tx, User }
import ./access
import ./access { ReportAction }
import ./harvest_spec { does_flower }
import ./plan
import ./shown_spec { all_are_true, is_filed, is_listed }
import ./state { Note, Outcome, Report, State, Turn }
import ./today { today }
import ./turns { ShownTurn }

pub data ReportDetails { outcome: Outcome, note: Note = "" }

// What a decision about a report depends on. The page passes it back, in case it has changed.
pub data Filed { turn_id: Text, details: ReportDetails, is_accepted: Bool }

pub fn filed(turn_id: Text, report: Report) -> Filed {
  Report { outcome, note, is_accepted } = report
  Filed { turn_id, details: ReportDetails { outcome, note }, is_accepted }
}

// The finished turns that have no accepted report, in the order in which they ended.
export query unsettled(staff: Staff, db: State, now: Now) -> List<ShownTurn> {
  claim if succeeds {
    all_are_true(db, today(now), plan.current(db, today(now)), result)
  }

  claim if succeeds {
    every id: Text {
      is_listed(result, id)
        == (db.turns.row(id) is some(turn)
          and does_flower(turn)
          and turn.period.last < today(now)
          and db.reports.row(id)?.is_accepted != true)
    }
  }

  (member, this_day) = (access.member(User.of_staff(staff)), today(now))
  listed = turns.shown(db, member, this_day, (id, turn) => is_unsettled(db, id, turn, this_day))
  listed.sorted_by(it => it.crop.period.last)
}

pub fn is_unsettled(db: State, id: Text, turn: Turn, this_day: Date) -> Bool {
  turn.is_finished(this_day) and db.reports.get(id)?.is_accepted != true
}

// A variety's turns that have a report, with the latest first.
export query of_variety(user: User, db: State, now: Now, variety_id: Text) -> List<ShownTurn> {
  claim if succeeds {
    all_are_true(db, today(now), plan.current(db, today(now)), result)
  }

  claim if succeeds {
    every id: Text {
      is_listed(result, id)
        == (db.turns.row(id)?.variety_id == variety_id and db.reports.row(id) is not none)
    }
  }

  listed = turns.shown(
    db,
    access.member(user),
    today(now),
    (id, turn) => turn.variety_id == variety_id and db.reports.has(id),
  )
  listed.sorted_by(it => (-it.crop.period.first.day_number(), -it.crop.period.last.day_number()))
}

export mutation add(
  user: User,
  edit db: State,
  edit tx: Tx,
  turn_id: Text,
  details: ReportDetails,
) {
  turn = access.turn_to_report(db, access.member(user), turn_id, :make, today(tx.now))
  db.reports.insert(turn_id, checked_report(turn, details, today(tx.now)))
}

export mutation update(
  user: User,
  edit db: State,
  edit tx: Tx,
  turn_id: Text,
  change: Edit<ReportDetails>,
) -> ReportDetails {
  turn = access.turn_to_report(db, access.member(user), turn_id, :change, today(tx.now))
  saved = db.reports.get(turn_id) else panic("only a report that's there can be changed")
  details = change.over(filed(turn_id, saved).details)
  db.reports.put(turn_id, checked_report(turn, details, today(tx.now)))
  details
}

export mutation withdraw(user: User, edit db: State, edit tx: Tx, seen: Seen<Filed>) {
  _ = as_seen(db, user, seen, :withdraw, today(tx.now))
  db.reports.remove(seen.value.turn_id)
}

export mutation accept(user: User, edit db: State, edit tx: Tx, seen: Seen<Filed>) {
  spec id = seen.value.turn_id
  claim if succeeds {
    db.reports.row(id) is some(report)
      and is_filed(Filed { ..seen.value, is_accepted: true }, id, report)
      and db.reports.differs_only_at(old db.reports, id)
  }

  saved = as_seen(db, user, seen, :accept, today(tx.now))
  db.reports.put(seen.value.turn_id, Report { ..saved, is_accepted: true })
}

export mutation reopen(user: User, edit db: State, edit tx: Tx, seen: Seen<Filed>) {
  saved = as_seen(db, user, seen, :reopen, today(tx.now))
  db.reports.put(seen.value.turn_id, Report { ..saved, is_accepted: false })
}

// Returns the saved report, if the user may do `action` to it and it's still what they saw.
fn as_seen(
  db: State,
  user: User,
  seen: Seen<Filed>,
  action: ReportAction,
  this_day: Date,
) -> Report {
  turn_id = seen.value.turn_id
  _ = access.turn_to_report(db, access.member(user), turn_id, action, this_day)
  saved = db.reports.get(turn_id) else panic("only a report that's there can be decided on")
  seen.check_unchanged(
    filed(turn_id, saved),
    "That report has changed since you saw it. Look again.",
  )
  saved
}

fn checked_report(turn: Turn, details: ReportDetails, this_day: Date) -> Report {
  ReportDetails { outcome, note } = details
  if outcome is :seed(harvest) and not (turn.period.first <= harvest.day <= this_day) {
    fail calls.invalid("The harvest has to be between the turn's first day and today.")
  }

  Report { outcome, note }
}
