// The tests behind `State.rules`. Each compares the State before a change with the State after it.
import time { Date }
import ./plan
import ./state { Report, State, Turn, Variety, close_in_effect }

// The records don't change, except in these ways:
// - A correction that was waiting may take effect.
// - One that took effect after today, by a clock that was ahead, may wait again.
// - While any two held turns cross by the records in effect, which only a wrong clock can cause,
//   any two close gardens may be made to wait, even ones that those turns aren't in.
pub fn corrections_only_follow_the_date(before: State, after: State, today: Date) -> Bool {
  after.species.all_changes(before.species, (_, _, _) => false)
    and after.varieties.all_changes(before.varieties, (id, was, is_now) => {
      variety = was else return false
      chosen = variety.chosen_species_id()
      is_now == Variety { ..variety, species_id: chosen, waiting_species_id: none }
        or (before.former_species.get(id) is some(former)
          and today < former.until
          and is_now
            == Variety { ..variety, species_id: former.species_id, waiting_species_id: chosen })
    })
    and after.gardens.all_changes(before.gardens, (_, _, _) => false)
    and after.addresses.all_changes(before.addresses, (_, _, _) => false)
    and after.neighbors.all_changes(before.neighbors, (pair, was, is_now) => {
      if was is none or is_now is none { return false }
      is_now == close_in_effect
        or (before.close_since.get(pair) is some(since) and today < since)
        or not plan.crossing_turns(before, today).is_empty()
    })
}

// A steward can confirm or decline a request as it stands. Any other change is for its growers.
pub fn turns_are_changed_by_right(
  before: State,
  after: State,
  user_id: Str,
  is_steward: Bool,
) -> Bool {
  after.turns.all_changes(before.turns, (_, old_turn, new_turn) => {
    if old_turn?.stage != :confirmed
        and new_turn is some(decided)
        and decided.stage is :confirmed | :declined {
      return is_steward and old_turn == Turn { ..decided, stage: :requested }
    }

    is_theirs(before, user_id, old_turn) and is_theirs(before, user_id, new_turn)
  })
}

fn is_theirs(db: State, user_id: Str, turn: Turn?) -> Bool {
  if turn is some(found) { db.grows_in(user_id, found.garden_id) } else { true }
}

// Once it has been given back, a turn never changes again.
pub fn confirmed_turns_stay(before: State, after: State, user_id: Str, today: Date) -> Bool {
  after.turns.all_changes(before.turns, (_, old_turn, new_turn) => {
    held = old_turn else return true
    match held.stage {
      :requested | :declined => true
      :confirmed => before.grows_in(user_id, held.garden_id)
        and new_turn is some(changed)
        and (changed == held.given_back(today) or is_lengthening(held, changed, today))
      :given_back => false
    }
  })
}

fn is_lengthening(was: Turn, longer: Turn, today: Date) -> Bool {
  confirmed_last = was.lengthened_from else was.period.last
  longer == Turn { ..was, period: longer.period, lengthened_from: confirmed_last }
    and longer.period.first == was.period.first
    and was.period.first <= today <= was.period.last < longer.period.last
    and longer.period.last.day_number() - confirmed_last.day_number() <= 21
    and longer.period.days() <= 366
}

// Otherwise its 21 days could be counted from a day that no steward confirmed.
pub fn no_request_is_lengthened(before: State, after: State) -> Bool {
  after.turns.all_changes(before.turns, (_, _, new_turn) => {
    turn = new_turn else return true
    turn.stage is not :requested or turn.lengthened_from is none
  })
}

pub fn growers_are_remembered(before: State, after: State) -> Bool {
  after.confirmed_for.all_old_rows(before.confirmed_for, _ => false)
    and after.gardens.all_changes(before.gardens, (garden_id, _, garden) => {
      garden is none or before.confirmed_turns_in(garden_id).all(((id, turn)) => {
        after.growers_when_confirmed(id, turn) == before.growers_when_confirmed(id, turn)
      })
    })
}

pub fn none_start_in_the_past(before: State, after: State, today: Date) -> Bool {
  after.turns.all_changes(before.turns, (_, old_turn, new_turn) => {
    turn = new_turn else return true
    old_turn?.stage == :confirmed
      or turn.stage is :declined | :given_back
      or today <= turn.period.first
  })
}

pub fn nobody_jumps_the_line(before: State, after: State) -> Bool {
  after.turns.all_changes(before.turns, (_, _, new_turn) => {
    turn = new_turn else return true
    turn.stage is not :requested
      or before.turns.all().values().all(earlier => earlier.asked_at < turn.asked_at)
  })
}

pub fn only_the_proposal_is_confirmed(before: State, after: State, today: Date) -> Bool {
  if not confirms_or_lengthens(before, after) { return true }
  proposed = plan.current(before, today)
  after.turns.all_changes(
    before.turns,
    (id, was, turn) => was?.stage == :confirmed
      or turn?.stage != :confirmed
      or proposed.is_granted(id),
  )
}

// Comparing every two turns takes a while, so it's only done after a change that could matter.
pub fn turns_stay_apart(before: State, after: State, today: Date) -> Bool {
  is_harmless = not confirms_or_lengthens(before, after)
    and after.neighbors.all_changes(before.neighbors, (_, _, is_now) => is_now != close_in_effect)
    and after.varieties.all_changes(
      before.varieties,
      (_, was, is_now) => was?.species_id == is_now?.species_id,
    )
  is_harmless or plan.keeps_apart(before, after, today)
}

fn confirms_or_lengthens(before: State, after: State) -> Bool {
  not after.turns.all_changes(before.turns, (_, _, turn) => turn?.stage != :confirmed)
}

// ## Reports

// A steward can accept or reopen a report as it stands. Until it's accepted, the garden's growers
// can change it too.
pub fn reports_are_changed_by_right(
  before: State,
  after: State,
  user_id: Str,
  is_steward: Bool,
) -> Bool {
  after.reports.all_changes(before.reports, (id, was, is_now) => {
    if was is some(report) and report.is_accepted {
      return is_steward and is_now == Report { ..report, is_accepted: false }
    }

    if is_now is some(report) and report.is_accepted {
      return is_steward and was == Report { ..report, is_accepted: false }
    }

    is_steward or (before.turns.get(id) is some(turn) and before.grows_in(user_id, turn.garden_id))
  })
}

pub fn reports_fit_their_turns(before: State, after: State, today: Date) -> Bool {
  after.reports.all_changes(before.reports, (id, was, is_now) => {
    report = is_now else return true
    if was?.outcome == report.outcome { return true }
    turn = before.turns.get(id) else return false
    turn.is_finished(today) and match report.outcome {
      :seed(harvest) => turn.period.first <= harvest.day <= today
      :no_seed => true
    }
  })
}

pub fn reports_change_nothing_else(before: State, after: State) -> Bool {
  after.reports.all_changes(before.reports, (_, _, _) => false)
    or (after.turns.all_changes(before.turns, (_, _, _) => false)
      and after.varieties.all_changes(before.varieties, (_, _, _) => false))
}

// ## References
// Each can be broken from either end, by saving a row or by removing the one that it refers to.

pub fn species_exist(before: State, after: State) -> Bool {
  State { species, varieties, .. } = after
  varieties.all_new_values(
    before.varieties,
    it => it.species_ids(),
    ids => ids.all(id => species.has(id)),
  )
    and species.all_changes(
      before.species,
      (id, _, _) => species.has(id) or not after.species_has_varieties(id),
    )
}

pub fn varieties_exist(before: State, after: State) -> Bool {
  State { varieties, turns, .. } = after
  turns.all_new_values(before.turns, it => it.variety_id, id => varieties.has(id))
    and varieties.all_changes(
      before.varieties,
      (id, _, _) => varieties.has(id) or not after.variety_has_turns(id),
    )
}

pub fn gardens_exist(before: State, after: State) -> Bool {
  State { gardens, turns, .. } = after
  turns.all_new_values(before.turns, it => it.garden_id, id => gardens.has(id))
    and gardens.all_changes(
      before.gardens,
      (id, _, _) => gardens.has(id) or not after.garden_has_turns(id),
    )
}
