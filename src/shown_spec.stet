// What people have to be told about the saved turns, for claims. None of this ever runs.
import time { Date }
import ../share/period { Period }
import ./harvest_spec { are_all_crossings, does_flower, last_harvest, true_verdict }
import ./outlook { Outlook }
import ./plan { Plan, current }
import ./plan_spec { goes_before, grants, has_older_seed, is_held, is_in_the_way, is_open }
import ./reports { Filed }
import ./requests { Request }
import ./seasons { SeasonProposal }
import ./state { Report, State, Turn }
import ./turns { Clash, Crop, Reason, ShownReport, ShownTurn, Status, Terms }
import ./varieties { ListedVariety }

pub spec fn is_listed(listed: [ShownTurn], id: Text) -> Bool {
  any shown in listed { shown.crop.id == id }
}

pub spec fn all_are_true(db: State, today: Date, plan: Plan, listed: [ShownTurn]) -> Bool {
  every shown in listed { is_true(db, today, plan, shown) }
}

pub spec fn is_true(db: State, today: Date, plan: Plan, shown: ShownTurn) -> Bool {
  id = shown.crop.id
  turn = db.turns.row(id) else return false
  is_passed_over = is_open(turn, today) and not grants(plan, id)
  is_crop_of(db, shown.crop, turn)
    and shown.terms == Terms { id, period: turn.period, stage: turn.stage }
    and (shown.status is :confirmed | :flowering)
      == (turn.stage is :confirmed and is_held(turn, today))
    and shown.is_cut_short == (turn.stage is :given_back and turn.cut_from is not none)
    and shown.lengthened_from
      == (if turn.stage is :confirmed { turn.lengthened_from } else { none })
    and (shown.status is :proposed) == grants(plan, id)
    and (shown.status is :clashing) == is_passed_over
    and (if is_passed_over or is_held(turn, today) {
      are_all_clashes(db, today, plan, turn, shown.clashes)
    } else {
      shown.clashes.is_empty()
    })
    and is_free(db, today, plan, turn, shown.free_period)
    and are_all_crossings(db, today, turn, shown.crossings)
    and is_report_of(db, id, turn, shown.report)
}

pub spec fn is_report_of(db: State, id: Text, turn: Turn, shown: ShownReport?) -> Bool {
  saved = db.reports.row(id) else return shown is none
  shown is some(report)
    and is_filed(report.filed, id, saved)
    and if does_flower(turn) { report.verdict == true_verdict(db, turn, saved) }
}

pub spec fn is_filed(filed: Filed, turn_id: Text, report: Report) -> Bool {
  filed.turn_id == turn_id
    and filed.details.outcome == report.outcome
    and filed.details.note == report.note
    and filed.is_accepted == report.is_accepted
}

pub spec fn is_crop_of(db: State, crop: Crop, turn: Turn) -> Bool {
  crop.period == turn.period
    and db.gardens.row(turn.garden_id)?.name == crop.garden
    and db.varieties.row(turn.variety_id) is some(variety)
    and crop.variety == variety.name
    and crop.harvest_year == last_harvest(db, turn.variety_id)
}

// They name every turn that's in the request's way and no other, each with the right reason.
pub spec fn are_all_clashes(
  db: State,
  today: Date,
  plan: Plan,
  request: Turn,
  clashes: [Clash],
) -> Bool {
  (every id: Text {
    if is_in_the_way(db, today, plan, id, request) {
      any clash in clashes { clash.other.id == id }
    }
  })
    and every clash in clashes {
      is_in_the_way(db, today, plan, clash.other.id, request)
        and db.turns.row(clash.other.id) is some(other)
        and is_crop_of(db, clash.other, other)
        and clash.reason == true_reason(db, other, request)
    }
}

pub spec fn true_reason(db: State, other: Turn, request: Turn) -> Reason {
  if other.stage is :confirmed { return :confirmed }
  if other.stage is :given_back { return :given_back }
  if has_older_seed(db, other, request) { return :older_seed }
  if goes_before(db, other, request) { :asked_first } else { :next_in_line }
}

// If dates are suggested, the garden may ask for them, and nothing would then be in its way.
pub spec fn is_free(db: State, today: Date, plan: Plan, request: Turn, dates: Period?) -> Bool {
  period = dates else return true
  moved = Turn { ..request, period }
  today <= period.first
    and period.first.year <= today.year + 1
    and period.days() == request.period.days()
    and (every id: Text { not is_in_the_way(db, today, plan, id, moved) })
    and every id: Text { not repeats(db, id, moved) }
}

// Whether the turn that's saved under `id` is a standing one for the very same thing.
spec fn repeats(db: State, id: Text, request: Turn) -> Bool {
  db.turns.row(id) is some(other)
    and other.stage is :requested | :confirmed
    and other.garden_id == request.garden_id
    and other.variety_id == request.variety_id
    and other.period == request.period
}

// It has each of that season's open requests in the right list, and offers the granted ones.
pub spec fn is_proposal(db: State, today: Date, plan: Plan, proposal: SeasonProposal) -> Bool {
  SeasonProposal { year, granted, passed_over, to_confirm } = proposal
  all_are_true(db, today, plan, granted)
    and all_are_true(db, today, plan, passed_over)
    and (every id: Text {
      is_listed(granted, id) == (is_open_in(db, today, id, year) and grants(plan, id))
    })
    and (every id: Text {
      is_listed(passed_over, id) == (is_open_in(db, today, id, year) and not grants(plan, id))
    })
    and is_permutation(to_confirm, granted.map(it => it.terms))
}

pub spec fn is_open_in(db: State, today: Date, id: Text, year: Int) -> Bool {
  db.turns.row(id) is some(turn) and is_open(turn, today) and turn.period.first.year == year
}

pub spec fn has_true_years(db: State, today: Date, variety: ListedVariety) -> Bool {
  variety.last_harvest == last_harvest(db, variety.id)
    and variety.seed_age == today.year - variety.last_harvest
    and variety.details.harvest_year == db.varieties.row(variety.id)?.harvest_year
}

// ## Asking

// The row that a request is saved as. It keeps its place in line only if its dates stay the same.
pub spec fn is_row_for(db: State, id: Text, request: Request, turn: Turn) -> Bool {
  turn.garden_id == request.garden_id
    and turn.variety_id == request.variety_id
    and turn.period == request.period
    and turn.stage is :requested
    and if db.turns.row(id) is some(saved) and saved.period == request.period {
      turn == saved
    } else {
      every other_id: Text {
        if db.turns.row(other_id) is some(other) { other.asked_at < turn.asked_at }
      }
    }
}

// `trial` is `db` with the request saved under `id`.
pub spec fn is_outlook(db: State, trial: State, today: Date, id: Text, outlook: Outlook) -> Bool {
  request = trial.turns.row(id) else return false
  (before, after) = (current(db, today), current(trial, today))
  outlook.clashes.is_empty() == grants(after, id)
    and are_all_clashes(trial, today, after, request, outlook.clashes)
    and is_free(trial, today, after, request, outlook.free_period)
    and are_displaced(before, after, id, outlook.displaced)
}

pub spec fn are_displaced(before: Plan, after: Plan, id: Text, crops: [Crop]) -> Bool {
  every other_id: Text {
    (any crop in crops { crop.id == other_id })
      == (other_id != id and grants(before, other_id) and not grants(after, other_id))
  }
}

// ## Confirming

// Each request that was seen is now confirmed, on the dates that were seen. No other turn has
// changed.
pub spec fn confirms_exactly(before: State, after: State, seen: [Terms]) -> Bool {
  (every terms in seen {
    before.turns.row(terms.id) is some(request)
      and request.stage is :requested
      and request.period == terms.period
      and after.turns.row(terms.id) == Turn { ..request, stage: :confirmed }
  })
    and every id: Text {
      after.turns.row(id) == before.turns.row(id) or any terms in seen { terms.id == id }
    }
}

// What was seen is all that's proposed for that season, and nothing else.
pub spec fn is_whole_season(db: State, today: Date, plan: Plan, year: Int, seen: [Terms]) -> Bool {
  every id: Text {
    (any terms in seen { terms.id == id }) == (is_open_in(db, today, id, year) and grants(plan, id))
  }
}

// ## Steps toward `is_proposal`

pub spec fn is_drawn_from(open: [ShownTurn], proposal: SeasonProposal) -> Bool {
  picks(proposal.granted, open, proposal.year, :proposed)
    and picks(proposal.passed_over, open, proposal.year, :clashing)
    and is_permutation(proposal.to_confirm, proposal.granted.map(it => it.terms))
}

spec fn picks(picked: [ShownTurn], open: [ShownTurn], year: Int, status: Status) -> Bool {
  identical(
    picked,
    open.filter(it => it.crop.period.first.year == year).filter(it => it.status == status),
  )
}

pub proof fn drawn_proposal_is_true(
  db: State,
  today: Date,
  plan: Plan,
  open: [ShownTurn],
  proposal: SeasonProposal,
) {
  require all_are_true(db, today, plan, open) and is_drawn_from(open, proposal)
  require every id: Text {
    is_listed(open, id) == (db.turns.row(id) is some(turn) and is_open(turn, today))
  }

  claim is_proposal(db, today, plan, proposal)
}
