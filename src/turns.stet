// Turns and requests as the page shows them, each with the planner's answer.
import calls { Seen }
import time { Date }
import server/backend { Now, Tx, User }
import ../share/period { Period }
import ./access
import ./access { Member, TurnAction }
import ./account
import ./crossing { Bloom }
import ./plan { Plan }
import ./planner { rank }
import ./state { Stage, State, Turn }
import ./today { today }

// What a decision about a turn depends on. The page passes it back, in case it has changed.
pub data Terms { id: Text, period: Period, stage: Stage }

pub fn terms_of(id: Text, turn: Turn) -> Terms {
  Terms { id, period: turn.period, stage: turn.stage }
}

// A request has lapsed if its first day passed before it was confirmed.
pub type Status =
  | proposed
  | clashing
  | lapsed
  | declined
  | confirmed
  | flowering
  | over
  | given_back

// What is to flower, where and when.
pub data Crop {
  key id: Text,
  variety_id: Text,
  variety: Text,
  species_id: Text,
  species: Text,
  harvest_year: Int,
  garden_id: Text,
  garden: Text,
  growers: List<Text>,
  period: Period,
}

// Why the other crop has the days. `next_in_line` ranks lower, and has them only because this
// request is ruled out by another clash.
pub type Reason = confirmed | older_seed | asked_first | next_in_line

pub data Clash { other: Crop, reason: Reason }

pub data ShownTurn {
  crop: Crop,
  terms: Terms,
  status: Status,
  clashes: List<Clash>,
  free_period: Period?,  // Dates to suggest, for one's own request that clashes.
  is_mine: Bool,
  actions: List<TurnAction>,
}

// Every turn and request in the user's gardens, in the order of their first days.
export query mine(user: User, db: State, now: Now) -> List<ShownTurn> {
  member = access.member(user)
  listed = shown(db, member, today(now), turn => db.grows_in(member.id, turn.garden_id))
  listed.sorted_by(it => it.crop.period.first)
}

export mutation give_back(user: User, edit db: State, edit tx: Tx, seen: Seen<Terms>) {
  id = seen.value.id
  saved = access.turn(db, access.member(user), id, :give_back, today(tx.now))
  seen.check_unchanged(terms_of(id, saved))
  db.turns.put(id, Turn { ..saved, stage: :given_back })
}

// Refuses a correction to the records that has brought two confirmed turns together.
pub fn check_still_apart(db: State, now: Moment) {
  (a, b) = plan.crossing_turns(db, today(now)) else return
  (one, other) = (crop_of(db, a), crop_of(db, b))
  fail calls.invalid(
    `{variety} in {garden} would cross with {other_variety} in {other_garden}. Both turns are confirmed, so one has to be given back first.`
  )
    .with_value("variety", one.variety)
    .with_value("garden", one.garden)
    .with_value("other_variety", other.variety)
    .with_value("other_garden", other.garden)
}

// They come in the order in which the planner takes them.
pub fn shown(
  db: State,
  member: Member,
  this_day: Date,
  is_wanted: fn(Turn) -> Bool,
) -> List<ShownTurn> {
  current = plan.current(db, this_day)
  var listed = List<(Bloom, Turn)>()
  for id, turn in access.all_turns(db, member) {
    if is_wanted(turn) { listed.push((plan.bloom_of(db, id, turn), turn)) }
  }

  listed.sort_by(((bloom, _)) => rank(bloom))
  listed.map(((bloom, turn)) => {
    status = status_of(turn, current.is_granted(bloom.id), this_day)
    is_mine = db.grows_in(member.id, turn.garden_id)
    ShownTurn {
      crop: crop_of(db, bloom),
      terms: terms_of(bloom.id, turn),
      status,
      clashes: if status is :clashing { clashes_of(db, current, bloom) } else { [] },
      free_period: if status is :clashing and is_mine {
        current.free_period(bloom, this_day)
      } else {
        none
      },
      is_mine,
      actions: access.turn_actions(db, member, turn, this_day),
    }
  })
}

fn status_of(turn: Turn, is_granted: Bool, this_day: Date) -> Status {
  match turn.stage {
    :requested if not turn.is_open(this_day) => :lapsed
    :requested => if is_granted { :proposed } else { :clashing }
    :confirmed if turn.period.last < this_day => :over
    :confirmed => if turn.period.first <= this_day { :flowering } else { :confirmed }
    :declined => :declined
    :given_back => :given_back
  }
}

pub fn crop_of(db: State, bloom: Bloom) -> Crop {
  Bloom { id, variety_id, garden_id, harvest_year, period, .. } = bloom
  variety = db.varieties.get(variety_id) else panic("a turn's variety exists")
  garden = db.gardens.get(garden_id) else panic("a turn's garden exists")
  Crop {
    id,
    variety_id,
    variety: variety.name,
    species_id: variety.species_id,
    species: db.species.get(variety.species_id)?.common_name else panic("a variety has a species"),
    harvest_year,
    garden_id,
    garden: garden.name,
    growers: garden.grower_ids.map(grower_id => account.name_of(db, grower_id)),
    period,
  }
}

pub fn clashes_of(db: State, current: Plan, request: Bloom) -> List<Clash> {
  current.clashes(request).map(other => Clash {
    other: crop_of(db, other),
    reason: if current.is_granted(other.id) { reason_for(other, request) } else { :confirmed },
  })
}

fn reason_for(winner: Bloom, loser: Bloom) -> Reason {
  if winner.harvest_year < loser.harvest_year { return :older_seed }
  if rank(winner) <= rank(loser) { :asked_first } else { :next_in_line }
}
