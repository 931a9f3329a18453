// Turns and requests as the page shows them, each with the planner's answer.
part giving_back

import time { Date }
import server/backend { Now, User }
import ../share/period { Period }
import ./access
import ./access { Member, ReportAction, TurnAction }
import ./account
import ./crossing { Bloom }
import ./harvest_spec { are_last_harvests }
import ./harvests { Crossing, Flowering, Verdict, Years, last_harvests }
import ./plan { Plan }
import ./plan_spec { describes, favors_oldest_seed, is_plan_of, is_in_the_way }
import ./planner { rank }
import ./reports { Filed }
import ./shown_spec {
  all_are_true, are_all_clashes, is_crop_of, is_free, is_listed, is_true, true_reason,
}
import ./state { Stage, State, Turn }
import ./today { today }

// What a decision about a turn depends on. The page passes it back, in case it has changed.
pub data Terms { id: Text, period: Period, stage: Stage }

pub fn terms_of(id: Text, turn: Turn) -> Terms {
  Terms { id, period: turn.period, stage: turn.stage }
}

// A request has lapsed if its first day passed before it was confirmed.
pub type Status =
  | proposed
  | clashing
  | lapsed
  | declined
  | confirmed
  | flowering
  | over
  | given_back

// What is to flower, where and when.
pub data Crop {
  key id: Text,
  variety_id: Text,
  variety: Text,
  species_id: Text,
  species: Text,
  harvest_year: Int,
  garden_id: Text,
  garden: Text,
  growers: List<Text>,
  period: Period,
}

// Why the other crop has the days. `next_in_line` ranks lower, and has them only because this
// request is ruled out by another clash.
pub type Reason = confirmed | given_back | older_seed | asked_first | next_in_line

pub data Clash { other: Crop, reason: Reason }

pub data ShownReport { filed: Filed, verdict: Verdict }

pub data ShownTurn {
  crop: Crop,
  terms: Terms,
  status: Status,
  // It was given back in flower, and keeps the days that are left in its period.
  is_cut_short: Bool,
  lengthened_from: Date?,     // The last day that was confirmed, unless it has been given back.
  clashes: List<Clash>,       // A held turn has these only by a correction that's waiting.
  free_period: Period?,       // Dates to suggest, for one's own request that clashes.
  crossings: List<Crossing>,  // It has crossed if there are any.
  is_mine: Bool,
  actions: List<TurnAction>,
  report: ShownReport?,
  report_actions: List<ReportAction>,
}

// Every turn and request in the user's gardens, in the order of their first days.
export query mine(user: User, db: State, now: Now) -> List<ShownTurn> {
  claim if succeeds {
    all_are_true(db, today(now), plan.current(db, today(now)), result)
  }

  claim if succeeds {
    every id: Text {
      is_listed(result, id)
        == (db.turns.row(id) is some(turn) and db.grows_in(user.id, turn.garden_id))
    }
  }

  member = access.member(user)
  listed = shown(db, member, today(now), (_, turn) => db.grows_in(member.id, turn.garden_id))
  listed.sorted_by(it => it.crop.period.first)
}

// They come in the order in which the planner takes them.
pub fn shown(
  db: State,
  member: Member,
  this_day: Date,
  is_wanted: fn(Text, Turn) -> Bool,
) -> List<ShownTurn> {
  claim all_are_true(db, this_day, plan.current(db, this_day), result)
  claim every id: Text {
    is_listed(result, id) == (db.turns.row(id) is some(turn) and is_wanted(id, turn))
  }

  (current, flowering) = (plan.current(db, this_day), harvests.flowering(db))
  in_line =
    wanted_turns(db, member, current.years, is_wanted).sorted_by(((bloom, _)) => rank(bloom))
  viewing = Viewing { member, this_day, current, flowering }
  in_line.map(((bloom, turn)) => shown_turn(db, viewing, bloom, turn))
}

fn wanted_turns(
  db: State,
  member: Member,
  years: Years,
  is_wanted: fn(Text, Turn) -> Bool,
) -> List<(Bloom, Turn)> {
  proved require are_last_harvests(db, years)
  claim every (bloom, turn) in result {
    db.turns.row(bloom.id) == turn and describes(db, bloom, turn) and is_wanted(bloom.id, turn)
  }

  claim every id: Text {
    if db.turns.row(id) is some(turn) and is_wanted(id, turn) {
      any (bloom, _) in result { bloom.id == id }
    }
  }

  access.all_turns(db, member)
    .filter(((id, turn)) => is_wanted(id, turn))
    .map(((id, turn)) => (plan.bloom_of(db, years, id, turn), turn))
}

// Who is looking and when, and what's worked out once for all the turns that they're shown.
data Viewing { member: Member, this_day: Date, current: Plan, flowering: Flowering }

fn shown_turn(db: State, viewing: Viewing, bloom: Bloom, turn: Turn) -> ShownTurn {
  proved require is_plan_of(db, viewing.this_day, viewing.current)
  proved require favors_oldest_seed(db, viewing.this_day, viewing.current)
  proved require viewing.flowering.is_of(db)
  proved require db.turns.row(bloom.id) == turn and describes(db, bloom, turn)
  claim result.crop.id == bloom.id and is_true(db, viewing.this_day, viewing.current, result)

  Viewing { member, this_day, current, flowering } = viewing
  status = status_of(turn, current.is_granted(bloom.id), this_day)
  is_mine = db.grows_in(member.id, turn.garden_id)
  ShownTurn {
    crop: crop_of(db, bloom),
    terms: terms_of(bloom.id, turn),
    status,
    is_cut_short: turn.is_cut_short(),
    lengthened_from: if turn.stage is :confirmed { turn.lengthened_from } else { none },
    clashes: if status is :clashing or turn.holds_days(this_day) {
      clashes_of(db, this_day, current, bloom, turn)
    } else {
      []
    },
    free_period: if status is :clashing and is_mine {
      free_period_of(db, this_day, current, bloom, turn)
    } else {
      none
    },
    crossings: if turn.flowers() { flowering.crossings(db, bloom, this_day) } else { [] },
    is_mine,
    actions: access.turn_actions(db, member, turn, this_day),
    report: access.report(db, member, bloom.id).map(it => ShownReport {
      filed: reports.filed(bloom.id, it),
      verdict: flowering.verdict(bloom, it),
    }),
    report_actions: access.report_actions(db, member, bloom.id, turn, this_day),
  }
}

fn status_of(turn: Turn, is_granted: Bool, this_day: Date) -> Status {
  match turn.stage {
    :requested if not turn.is_open(this_day) => :lapsed
    :requested => if is_granted { :proposed } else { :clashing }
    :confirmed if turn.period.last < this_day => :over
    :confirmed => if turn.period.first <= this_day { :flowering } else { :confirmed }
    :declined => :declined
    :given_back => :given_back
  }
}

pub fn crop_of(db: State, bloom: Bloom) -> Crop {
  claim result.id == bloom.id
  claim if db.turns.row(bloom.id) is some(turn) and describes(db, bloom, turn) {
    is_crop_of(db, result, turn)
  }

  Bloom { id, variety_id, garden_id, harvest_year, period, .. } = bloom
  (variety, garden) = (db.known_variety(variety_id), db.known_garden(garden_id))
  Crop {
    id,
    variety_id,
    variety: variety.name,
    species_id: variety.species_id,
    species: db.known_species(variety.species_id).common_name,
    harvest_year,
    garden_id,
    garden: garden.name,
    growers: garden.grower_ids.map(grower_id => account.name_of(db, grower_id)),
    period,
  }
}

pub fn clashes_of(
  db: State,
  this_day: Date,
  current: Plan,
  request: Bloom,
  turn: Turn,
) -> List<Clash> {
  proved require is_plan_of(db, this_day, current) and describes(db, request, turn)
  claim are_all_clashes(db, this_day, current, turn, result)

  others = current.clashes(request)
  prove every other in others {
    db.turns.row(other.id) is some(saved)
      and describes(db, other, saved)
      and is_in_the_way(db, this_day, current, other.id, turn)
  }

  prove every id: Text {
    if is_in_the_way(db, this_day, current, id, turn) {
      any other in others { other.id == id }
    }
  }

  prove every other in others {
    db.turns.row(other.id) is some(saved)
      and reason_for(current, other, request) == true_reason(db, saved, turn)
  }

  others.map(other => Clash {
    other: crop_of(db, other),
    reason: reason_for(current, other, request),
  })
}

pub fn free_period_of(
  db: State,
  this_day: Date,
  current: Plan,
  request: Bloom,
  turn: Turn,
) -> Period? {
  proved require is_plan_of(db, this_day, current) and describes(db, request, turn)
  proved require favors_oldest_seed(db, this_day, current)
  claim is_free(db, this_day, current, turn, result)

  current.free_period(request, this_day)
}

fn reason_for(current: Plan, winner: Bloom, loser: Bloom) -> Reason {
  if winner.is_given_back { return :given_back }
  if not current.is_granted(winner.id) { return :confirmed }
  if winner.harvest_year < loser.harvest_year { return :older_seed }
  if rank(winner) <= rank(loser) { :asked_first } else { :next_in_line }
}
