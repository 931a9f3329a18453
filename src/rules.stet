// The rules that `State.rules` runs. Each compares the State before a change with the State after
// it, and the log gives its sentence if it's broken.
//
// `guard_rule` checks a rule on every save. So does `keeps_rule`, and the `proved require` after it
// has the prover show that no change can break it.
//
// Some rules go on to name harms from src/plan_spec.stet, which are proved of every change but
// never run. `if not tx.skips_proof` leaves out only src/state.tests, which does those harms on
// purpose.
import time { Date }
import server/saved_state { Tx }
import ./plan
import ./plan_spec
import ./roles { Role }
import ./state { Report, State, Turn, Variety, close_in_effect }

fn is_by_steward(tx: Tx) -> Bool { tx.role >= Role.steward.rank() }

// ## The circle's records

pub fn people_choose_their_names(before: State, after: State, edit tx: Tx) {
  is_own = after.names.all_changes(before.names, (member_id, _, _) => member_id == tx.user_id)
  tx.guard_rule("only a steward can set someone else's name", is_own or is_by_steward(tx))
}

pub fn stewards_change_the_records(before: State, after: State, edit tx: Tx, today: Date) {
  holds = is_by_steward(tx) or corrections_only_follow_the_date(before, after, today)
  kept = tx.keeps_rule("only a steward changes the circle's records", holds)
  proved require kept
}

// The records don't change, except in these ways:
// - A correction that was waiting may take effect.
// - One that took effect after today, by a clock that was ahead, may wait again.
// - While any two held turns cross by the records in effect, which only a wrong clock can cause,
//   any two close gardens may be made to wait, even ones that those turns aren't in.
fn corrections_only_follow_the_date(before: State, after: State, today: Date) -> Bool {
  after.species.all_changes(before.species, (_, _, _) => false)
    and after.varieties.all_changes(before.varieties, (id, was, is_now) => {
      variety = was else return false
      chosen = variety.chosen_species_id()
      is_now == Variety { ..variety, species_id: chosen, waiting_species_id: none }
        or (before.former_species.get(id) is some(former)
          and today < former.until
          and is_now
            == Variety { ..variety, species_id: former.species_id, waiting_species_id: chosen })
    })
    and after.gardens.all_changes(before.gardens, (_, _, _) => false)
    and after.addresses.all_changes(before.addresses, (_, _, _) => false)
    and after.neighbors.all_changes(before.neighbors, (pair, was, is_now) => {
      if was is none or is_now is none { return false }
      is_now == close_in_effect
        or (before.close_since.get(pair) is some(since) and today < since)
        or not plan.crossing_turns(before, today).is_empty()
    })
}

// ## Confirmed turns

// Once it has been given back, a turn never changes again.
pub fn confirmed_turns_stay(before: State, after: State, edit tx: Tx, today: Date) {
  holds = after.turns.all_changes(before.turns, (_, old_turn, new_turn) => {
    held = old_turn else return true
    match held.stage {
      :requested | :declined => true
      :confirmed => before.grows_in(tx.user_id, held.garden_id)
        and new_turn is some(changed)
        and (changed == held.given_back(today) or is_lengthening(held, changed, today))
      :given_back => false
    }
  })

  kept = tx.keeps_rule("a confirmed turn stays until its growers give it back", holds)
  proved require kept

  // Giving back and lengthening are allowed, so these say what neither may do to a neighbor.
  if not tx.skips_proof {
    proved require plan_spec.days_in_flower_stay_held(before, after, today)
    proved require plan_spec.no_added_day_crosses(before, after)
    proved require plan_spec.no_older_seed_loses_a_day(before, after, today)
  }
}

fn is_lengthening(was: Turn, longer: Turn, today: Date) -> Bool {
  confirmed_last = was.lengthened_from else was.period.last
  longer == Turn { ..was, period: longer.period, lengthened_from: confirmed_last }
    and longer.period.first == was.period.first
    and was.period.first <= today <= was.period.last < longer.period.last
    and longer.period.last.day_number() - confirmed_last.day_number() <= 21
    and longer.period.days() <= 366
}

// Otherwise its 21 days could be counted from a day that no steward confirmed.
pub fn no_request_is_lengthened(before: State, after: State, edit tx: Tx) {
  holds = after.turns.all_changes(before.turns, (_, _, new_turn) => {
    turn = new_turn else return true
    turn.stage is not :requested or turn.lengthened_from is none
  })

  kept = tx.keeps_rule("only a confirmed turn is lengthened", holds)
  proved require kept
}

pub fn growers_are_remembered(before: State, after: State, edit tx: Tx) {
  holds = after.confirmed_for.all_old_rows(before.confirmed_for, _ => false)
    and after.gardens.all_changes(before.gardens, (garden_id, _, garden) => {
      garden is none or before.confirmed_turns_in(garden_id).all(((id, turn)) => {
        after.growers_when_confirmed(id, turn) == before.growers_when_confirmed(id, turn)
      })
    })

  tx.guard_rule("those for whom a turn was confirmed aren't forgotten", holds)
}

// ## Requests

// A steward can confirm or decline a request as it stands. Any other change is for its growers.
pub fn turns_are_changed_by_right(before: State, after: State, edit tx: Tx) {
  holds = after.turns.all_changes(before.turns, (_, old_turn, new_turn) => {
    if old_turn?.stage != :confirmed
        and new_turn is some(decided)
        and decided.stage is :confirmed | :declined {
      return is_by_steward(tx) and old_turn == Turn { ..decided, stage: :requested }
    }

    is_theirs(before, tx.user_id, old_turn) and is_theirs(before, tx.user_id, new_turn)
  })

  kept = tx.keeps_rule("only a garden's growers ask for it, and only a steward decides", holds)
  proved require kept
}

fn is_theirs(db: State, user_id: Str, turn: Turn?) -> Bool {
  if turn is some(found) { db.grows_in(user_id, found.garden_id) } else { true }
}

pub fn none_start_in_the_past(before: State, after: State, edit tx: Tx, today: Date) {
  holds = after.turns.all_changes(before.turns, (_, old_turn, new_turn) => {
    turn = new_turn else return true
    old_turn?.stage == :confirmed
      or turn.stage is :declined | :given_back
      or today <= turn.period.first
  })

  kept = tx.keeps_rule("no turn is asked for or confirmed after its first day", holds)
  proved require kept
}

pub fn nobody_jumps_the_line(before: State, after: State, edit tx: Tx) {
  holds = after.turns.all_changes(before.turns, (_, _, new_turn) => {
    turn = new_turn else return true
    turn.stage is not :requested
      or before.turns.all().values().all(earlier => earlier.asked_at < turn.asked_at)
  })

  kept = tx.keeps_rule("a new or moved request goes to the back of the line", holds)
  proved require kept
}

// ## Crossing and the proposal

// Two turns that a wrong clock has already brought together don't break this.
pub fn none_are_brought_together(before: State, after: State, edit tx: Tx, today: Date) {
  // This is the rule itself, without the shortcut below. It's proved from any saved rows, so
  // whatever a wrong clock left behind, the check stops no change.
  if not tx.skips_proof {
    proved require plan_spec.none_are_brought_together(before, after, today)
  }

  holds = not could_bring_together(before, after) or plan.brings_none_together(before, after, today)
  kept = tx.keeps_rule("no change brings together turns that would cross", holds)
  proved require kept
}

// Comparing every two turns takes a while, so it's only done after a change that could matter.
fn could_bring_together(before: State, after: State) -> Bool {
  confirms_or_lengthens(before, after)
    or not after.neighbors.all_changes(
      before.neighbors,
      (_, _, is_now) => is_now != close_in_effect,
    )
    or not after.varieties.all_changes(
      before.varieties,
      (_, was, is_now) => was?.species_id == is_now?.species_id,
    )
}

pub fn only_the_proposal_is_confirmed(before: State, after: State, edit tx: Tx, today: Date) {
  holds = not confirms_or_lengthens(before, after) or confirms_only_granted(before, after, today)
  kept = tx.keeps_rule("only what's proposed is confirmed", holds)
  proved require kept

  // That takes the planner's word, so these say what no confirmation may do, whatever it proposed.
  if not tx.skips_proof {
    proved require plan_spec.none_is_confirmed_to_cross(before, after, today)
    proved require plan_spec.no_older_seed_loses(before, after, today)
  }
}

fn confirms_only_granted(before: State, after: State, today: Date) -> Bool {
  proposed = plan.current(before, today)
  after.turns.all_changes(
    before.turns,
    (id, was, turn) => was?.stage == :confirmed
      or turn?.stage != :confirmed
      or proposed.is_granted(id),
  )
}

fn confirms_or_lengthens(before: State, after: State) -> Bool {
  not after.turns.all_changes(before.turns, (_, _, turn) => turn?.stage != :confirmed)
}

// ## Reports

// A steward can accept or reopen a report as it stands. Until it's accepted, the garden's growers
// can change it too.
pub fn reports_are_changed_by_right(before: State, after: State, edit tx: Tx) {
  holds = after.reports.all_changes(before.reports, (id, was, is_now) => {
    if was is some(report) and report.is_accepted {
      return is_by_steward(tx) and is_now == Report { ..report, is_accepted: false }
    }

    if is_now is some(report) and report.is_accepted {
      return is_by_steward(tx) and was == Report { ..report, is_accepted: false }
    }

    is_by_steward(tx)
      or (before.turns.get(id) is some(turn) and before.grows_in(tx.user_id, turn.garden_id))
  })

  kept = tx.keeps_rule("a garden's growers report on it, and only a steward accepts", holds)
  proved require kept
}

pub fn reports_fit_their_turns(before: State, after: State, edit tx: Tx, today: Date) {
  holds = after.reports.all_changes(before.reports, (id, was, is_now) => {
    report = is_now else return true
    if was?.outcome == report.outcome { return true }
    turn = before.turns.get(id) else return false
    turn.is_finished(today) and match report.outcome {
      :seed(harvest) => turn.period.first <= harvest.day <= today
      :no_seed => true
    }
  })

  kept = tx.keeps_rule("a report is of a finished turn, and a day since it began", holds)
  proved require kept
}

pub fn reports_change_nothing_else(before: State, after: State, edit tx: Tx) {
  holds = after.reports.all_changes(before.reports, (_, _, _) => false)
    or (after.turns.all_changes(before.turns, (_, _, _) => false)
      and after.varieties.all_changes(before.varieties, (_, _, _) => false))

  kept = tx.keeps_rule("a report changes no turn, and no typed year", holds)
  proved require kept
}

// ## References
// `State.invariants` runs these, on every save and on the rows that a new release starts with.
// Each can be broken from either end, by saving a row or by removing the one that it refers to.

pub fn species_exist(before: State, after: State) -> Bool {
  State { species, varieties, .. } = after
  varieties.all_new_values(
    before.varieties,
    it => it.species_ids(),
    ids => ids.all(id => species.has(id)),
  )
    and species.all_changes(
      before.species,
      (id, _, _) => species.has(id) or not after.species_has_varieties(id),
    )
}

pub fn varieties_exist(before: State, after: State) -> Bool {
  State { varieties, turns, .. } = after
  turns.all_new_values(before.turns, it => it.variety_id, id => varieties.has(id))
    and varieties.all_changes(
      before.varieties,
      (id, _, _) => varieties.has(id) or not after.variety_has_turns(id),
    )
}

pub fn gardens_exist(before: State, after: State) -> Bool {
  State { gardens, turns, .. } = after
  turns.all_new_values(before.turns, it => it.garden_id, id => gardens.has(id))
    and gardens.all_changes(
      before.gardens,
      (id, _, _) => gardens.has(id) or not after.garden_has_turns(id),
    )
}
