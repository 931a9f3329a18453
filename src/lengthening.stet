// Giving a turn that's still in flower a later last day.
import calls { CallError, Seen }
import time { Date }
import server/backend { Tx, User }
import ../share/period { Period }
import ./access
import ./correction_spec { cross_by, is_settled }
import ./corrections { Correction }
import ./crossing { Bloom }
import ./plan
import ./plan_spec { grants, has_older_seed, is_held, turns_cross }
import ./requests
import ./state { State, Turn }
import ./today { today }
import ./turns { Terms, terms_of }

const max_added_days = 21

export mutation lengthen(user: User, edit db: State, edit tx: Tx, seen: Seen<Terms>, last: Date) {
  claim if fails { identical(db, old db) }
  claim if succeeds {
    (old db).turns.row(seen.value.id) is some(was)
      and was.period == seen.value.period
      and db.turns.row(seen.value.id)?.period.last == last
      and db.turns.differs_only_at(old db.turns, seen.value.id)
  }

  claim if is_settled(old db, today(old tx.now)) { is_settled(db, today(old tx.now)) }

  id = seen.value.id
  saved = access.turn(db, access.member(user), id, :lengthen, today(tx.now))
  seen.check_unchanged(terms_of(id, saved))
  longer = lengthened(saved, last)
  if first_obstacle(db, id, saved.period.last, longer, today(tx.now)) is some(obstacle) {
    fail refusal_for(db, obstacle, saved.period.last)
  }

  db.turns.put(id, longer)

  // Whichever two turns held up a correction still do.
  prove every correction: Correction {
    every i: Text {
      every j: Text {
        if cross_by(old db, today(tx.now), correction, i, j) {
          cross_by(db, today(tx.now), correction, i, j)
        }
      }
    }
  }
}

fn lengthened(turn: Turn, last: Date) -> Turn {
  if last <= turn.period.last {
    fail calls.invalid("Choose a day after the turn's last day.", "last")
  }

  if last.day_number() - turn.confirmed_last().day_number() > max_added_days {
    fail calls.invalid(
      "A turn can't go more than 21 days past the last day that was confirmed.",
      "last",
    )
  }

  period = Period { first: turn.period.first, last }
  requests.check_length(period, "last")
  Turn { ..turn, period, lengthened_from: turn.confirmed_last() }
}

// A held turn, or a proposed request with older seed, that an added day would cross with.
data Obstacle { other: Bloom, is_proposed: Bool }

// The days that it already has may cross by a correction, which is no reason to refuse it others.
// So this brings no two turns together, and leaves no correction to settle.
fn first_obstacle(db: State, id: Text, was_last: Date, longer: Turn, this_day: Date) -> Obstacle? {
  claim (result is none) == every other_id: Text {
    if db.turns.row(other_id) is some(other)
        and was_last < other.period.last
        and (is_held(other, this_day)
          or (grants(plan.current(db, this_day), other_id) and has_older_seed(db, other, longer))) {
      not turns_cross(db, longer, other)
    }
  }

  current = plan.current(db, this_day)
  bloom = plan.bloom_of(db, current.years, id, longer)
  older = current.proposal.granted.filter(it => it.harvest_year < bloom.harvest_year)
  later = (current.held + older).filter(it => was_last < it.period.last)
  clashes = crossing.clashes(bloom, later, current.neighbors)
  prove every it in clashes {
    db.turns.row(it.id) is some(saved)
      and was_last < saved.period.last
      and (is_held(saved, this_day)
        or (grants(current, it.id) and has_older_seed(db, saved, longer)))
      and turns_cross(db, longer, saved)
  }

  // If two begin on one day, the held one comes first, since false is less than true.
  obstacles = clashes.map(other => Obstacle { other, is_proposed: current.is_granted(other.id) })
  copy obstacles.min_by(it => (it.other.period.first, it.is_proposed))
}

fn refusal_for(db: State, obstacle: Obstacle, was_last: Date) -> CallError {
  Obstacle { other, is_proposed } = obstacle
  first_added = was_last.plus_days(1) else panic("the other turn has a later day")
  sentence = if is_proposed {
    calls.invalid(
      `From {day} it would cross with {variety} in {garden}, which is proposed and has older seed.`,
      "last",
    )
  } else {
    calls.invalid(
      `From {day} it would cross with {variety} in {garden}, which has a confirmed turn.`,
      "last",
    )
  }

  sentence
    .with_value("day", "{max(first_added, other.period.first)}")
    .with_value("variety", db.known_variety(other.variety_id).name)
    .with_value("garden", db.known_garden(other.garden_id).name)
}
