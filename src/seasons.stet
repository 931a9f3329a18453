// A year's calendar, and confirming what's proposed for it.
import calls { Seen }
import time { Date }
import server/backend { Now, Staff, Tx, User }
import ./access
import ./plan
import ./plan_spec { confirming_is_safe, is_open }
import ./season_mail
import ./shown_spec {
  all_are_true, confirms_exactly, drawn_proposal_is_true, is_drawn_from, is_listed, is_proposal,
  is_whole_season,
}
import ./state { State, Turn }
import ./today { today }
import ./turns { ShownTurn, Terms, terms_of }

pub data Season {
  year: Int,
  today: Date,
  years: List<Int>,        // Those that are worth a look, in order.
  turns: List<ShownTurn>,  // All that have a day in this year, oldest seed first.
}

export query current_day(user: User, now: Now) -> Date {
  _ = access.member(user)
  today(now)
}

// Gives this year's unless another is asked for.
export query show(user: User, db: State, now: Now, wanted_year: Int?) -> Season {
  claim if succeeds { result.year == (wanted_year else today(now).year) }
  claim if succeeds {
    all_are_true(db, today(now), plan.current(db, today(now)), result.turns)
  }

  claim if succeeds {
    every id: Text {
      is_listed(result.turns, id)
        == (db.turns.row(id) is some(turn)
          and turn.period.first.year <= result.year <= turn.period.last.year)
    }
  }

  (member, this_day) = (access.member(user), today(now))
  year = wanted_year else this_day.year
  var years = Set<Int>()
  for (_, turn) in access.all_turns(db, member) { years.add(turn.period.season()) }
  years.add(this_day.year)
  years.add(this_day.year + 1)

  Season {
    year,
    today: this_day,
    years: years.keys().sorted(),
    turns: turns.shown(
      db,
      member,
      this_day,
      (_, it) => it.period.first.year <= year <= it.period.last.year,
    ),
  }
}

// The first two lists have the oldest seed first. The page passes `to_confirm` back to `confirm`.
pub data SeasonProposal {
  key year: Int,
  granted: List<ShownTurn>,
  passed_over: List<ShownTurn>,
  to_confirm: List<Terms>,
}

// One for each season that has open requests, in order.
export query proposals(user: User, db: State, now: Now) -> List<SeasonProposal> {
  claim if succeeds {
    every proposal in result {
      is_proposal(db, today(now), plan.current(db, today(now)), proposal)
    }
  }

  claim if succeeds {
    every id: Text {
      if db.turns.row(id) is some(turn) and is_open(turn, today(now)) {
        any proposal in result { proposal.year == turn.period.first.year }
      }
    }
  }

  this_day = today(now)
  open = turns.shown(db, access.member(user), this_day, (_, turn) => turn.is_open(this_day))
  by_season = seasons_of(open).map(year => proposal_for(open, year))
  spec current = plan.current(db, this_day)
  prove every proposal in by_season { is_proposal(db, this_day, current, proposal) } by {
    drawn_proposal_is_true(db, this_day, current, open, proposal)
  }

  by_season
}

fn seasons_of(listed: [ShownTurn]) -> List<Int> {
  claim every shown in listed { result.has(shown.crop.period.first.year) }

  Set.of(listed.map(it => it.crop.period.season())).keys().sorted()
}

fn proposal_for(open: [ShownTurn], year: Int) -> SeasonProposal {
  claim result.year == year and is_drawn_from(open, result)

  in_season = open.filter(it => it.crop.period.season() == year)
  granted = in_season.filter(it => it.status is :proposed)
  SeasonProposal {
    year,
    to_confirm: granted.map(it => it.terms).sorted_by(it => it.id),
    granted,
    passed_over: in_season.filter(it => it.status is :clashing),
  }
}

// A season can be confirmed again, for requests that came later or that a turn given back let in.
export mutation confirm(_: Staff, edit db: State, edit tx: Tx, year: Int, seen: Seen<List<Terms>>) {
  spec this_day = today(old tx.now)
  claim if succeeds { confirms_exactly(old db, db, seen.value) }
  claim if succeeds {
    is_whole_season(old db, this_day, plan.current(old db, this_day), year, seen.value)
  }

  proposed = plan.proposed_in(db, year, today(tx.now))
  seen.check_unchanged(
    proposed.map(terms_of).sorted_by(it => it.id),
    "The proposal has changed since you saw it. Look again, and then confirm.",
  )

  mark_confirmed(edit db, proposed)
  proof confirming_is_safe(old db, db, this_day, plan.current(old db, this_day))
  season_mail.queue(db, edit tx, year, Set.of(proposed.keys()))
}

fn mark_confirmed(edit db: State, requests: Map<Text, Turn>) {
  claim every id: Text {
    if requests.get(id) is some(request) {
      db.turns.row(id) == Turn { ..request, stage: :confirmed }
    } else {
      db.turns.row(id) == (old db).turns.row(id)
    }
  }

  for id, request in requests { db.turns.put(id, Turn { ..request, stage: :confirmed }) }
}
