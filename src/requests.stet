// Asking for a turn, and changing a request before it's confirmed.
import calls { Edit, Seen }
import time { Date }
import server/backend { Tx, User }
import ../share/period { Period }
import ./access
import ./shown_spec { is_row_for }
import ./state { State, Turn }
import ./today { today }
import ./turns { Terms }

pub data Request { garden_id: Text, variety_id: Text, period: Period }

const max_days = 366

// Each query works out the whole proposal, so one garden mustn't be able to make that slow.
const max_open_requests = 50

export mutation add(user: User, edit db: State, edit tx: Tx, request: Request) -> Text {
  claim if succeeds {
    db.turns.row(result) is some(turn)
      and is_row_for(old db, result, request, turn)
      and db.turns.differs_only_at(old db.turns, result)
  }

  access.check_grows_in(db, access.member(user), request.garden_id)
  id = tx.new_id()
  db.turns.insert(id, checked_turn(db, id, request, tx.now))
  id
}

// A request that's moved counts as newly made, so that nobody can hold a place with any dates.
export mutation move(
  user: User,
  edit db: State,
  edit tx: Tx,
  id: Text,
  change: Edit<Period>,
) -> Period {
  claim if succeeds {
    (old db).turns.row(id) is some(was)
      and db.turns.row(id) is some(turn)
      and is_row_for(
        old db,
        id,
        Request { garden_id: was.garden_id, variety_id: was.variety_id, period: result },
        turn,
      )
      and db.turns.differs_only_at(old db.turns, id)
  }

  saved = access.turn(db, access.member(user), id, :move, today(tx.now))
  period = change.over(saved.period)
  if period != saved.period {
    request = Request { garden_id: saved.garden_id, variety_id: saved.variety_id, period }
    db.turns.put(id, checked_turn(db, id, request, tx.now))
  }

  period
}

export mutation withdraw(user: User, edit db: State, edit tx: Tx, seen: Seen<Terms>) {
  id = seen.value.id
  saved = access.turn(db, access.member(user), id, :withdraw, today(tx.now))
  seen.check_unchanged(turns.terms_of(id, saved))
  db.turns.remove(id)
}

// For a request that nobody will follow up, as when its grower has left.
export mutation decline(user: User, edit db: State, edit tx: Tx, seen: Seen<Terms>) {
  id = seen.value.id
  saved = access.turn(db, access.member(user), id, :decline, today(tx.now))
  seen.check_unchanged(turns.terms_of(id, saved))
  db.turns.put(id, Turn { ..saved, stage: :declined })
}

// The row to save under `id`. The preview calls this too, so that it refuses the same requests.
pub fn checked_turn(db: State, id: Text, request: Request, now: Moment) -> Turn {
  if not db.varieties.has(request.variety_id) {
    fail calls.invalid("Choose one of the circle's varieties.", "variety_id")
  }

  check_period(request.period, today(now))
  check_room(db, id, request, today(now))
  Request { garden_id, variety_id, period } = request
  Turn { garden_id, variety_id, period, asked_at: back_of_the_line(db, now) }
}

// The clock isn't enough, since two can ask in one millisecond, and it can be set back.
fn back_of_the_line(db: State, now: Moment) -> Moment {
  latest = db.turns.all().values().map(it => it.asked_at).max() else return now
  max(now, Moment.checked_from_ms(latest.ms() + 1) else panic("time hasn't run out"))
}

fn check_period(period: Period, this_day: Date) {
  claim succeeds
    == (this_day <= period.first
      and period.first.year <= this_day.year + 1
      and period.days() <= 366)

  if period.first < this_day {
    fail calls.invalid("A turn can't start on a day that has passed.")
  }

  if period.season() > this_day.year + 1 {
    fail calls.invalid("A turn has to start this year or next year.")
  }

  check_length(period)
}

// The form shows the refusal at `field`, if one is given.
pub fn check_length(period: Period, field: Str? = none) {
  if period.days() > max_days {
    fail calls.invalid("A turn can't last more than a year.", field)
  }
}

fn check_room(db: State, id: Text, request: Request, this_day: Date) {
  var others = db.turns.all_with_key(it => it.garden, request.garden_id).to_map()
  others.retain((other_id, other) => other_id != id and other.stage is :requested | :confirmed)
  if others.any(
    (_, other) => other.variety_id == request.variety_id and other.period == request.period
  ) {
    fail calls.invalid("This garden has already asked for that variety on those dates.")
  }

  if others.count((_, other) => other.is_open(this_day)) >= max_open_requests {
    fail calls.invalid("This garden has 50 requests waiting. Withdraw one first.")
  }
}
