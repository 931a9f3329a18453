// What would come of a request, for a grower who is still choosing dates. Nothing is saved.
import time { Date }
import server/backend { Now, User }
import ../share/period { Period }
import ./access
import ./access { Member }
import ./crossing { are_close }
import ./plan { Plan }
import ./plan_spec { grants, is_in_the_way, is_open }
import ./requests { Request }
import ./shown_spec {
  all_are_true, are_all_clashes, are_displaced, is_free, is_outlook, is_row_for,
}
import ./state { State, Turn }
import ./today { today }
import ./turns { Clash, Crop, ShownTurn }

// The turns and requests of this variety's species, in this garden and its neighbors.
export query nearby(
  user: User,
  db: State,
  now: Now,
  garden_id: Text,
  variety_id: Text,
) -> List<ShownTurn> {
  claim if succeeds {
    all_are_true(db, today(now), plan.current(db, today(now)), result)
  }

  member = access.member(user)
  (varieties, neighbors) = (access.all_varieties(db, member), access.neighbors(db, member))
  species_ids = varieties.get(variety_id)?.species_ids() else []
  listed = turns.shown(db, member, today(now), (_, turn) => {
    are_close(neighbors, turn.garden_id, garden_id)
      and varieties.get(turn.variety_id) is some(variety)
      and variety.species_ids().any(id => species_ids.has(id))
  })

  standing_by_date(listed, today(now))
}

fn standing_by_date(listed: [ShownTurn], this_day: Date) -> List<ShownTurn> {
  claim every shown in result {
    any other in listed { identical(shown, other) }
  }

  listed
    .filter(it => {
      it.status is :proposed | :clashing | :confirmed | :flowering
        or (it.is_cut_short and this_day <= it.crop.period.last)
    })
    .sorted_by(it => it.crop.period.first)
}

// It would be proposed if it has no `clashes`. `displaced` are proposed now, and wouldn't be then.
pub data Outlook { clashes: List<Clash>, displaced: List<Crop>, free_period: Period? }

// The id that a new request has in a trial. No saved turn has it.
const trial_id = "trial"

// `moved_id` is the request that this would replace. Gives none for one that can't be made at all.
export query of(user: User, db: State, now: Now, request: Request, moved_id: Text?) -> Outlook? {
  spec row_id = moved_id else trial_id
  claim if succeeds and result is some(outlook) {
    any turn: Turn {
      is_row_for(db, row_id, request, turn)
        and is_outlook(db, with_turn(db, row_id, turn), today(now), row_id, outlook)
    }
  }

  member = access.member(user)
  access.check_grows_in(db, member, request.garden_id)
  id = moved_id else trial_id
  if moved_id is not none and not db.turns.has(id) { return none }
  wanted = try wanted_turn(db, member, now, id, request)
  if_saved(db, id, wanted, today(now))
}

// The row that asking or moving would leave, unless that would be refused.
fn wanted_turn(db: State, member: Member, now: Moment, id: Text, request: Request) -> Turn? {
  claim if result is some(turn) {
    is_open(turn, today(now)) and is_row_for(db, id, request, turn)
  }

  if db.turns.has(id) {
    saved = access.turn(db, member, id, :move, today(now)) catch _ { return none }
    if saved.garden_id != request.garden_id or saved.variety_id != request.variety_id {
      return none
    }

    if saved.period == request.period {
      return if saved.is_open(today(now)) { saved } else { none }
    }
  }

  requests.checked_turn(db, id, request, now) catch _ { return none }
}

fn if_saved(db: State, id: Text, wanted: Turn, this_day: Date) -> Outlook {
  proved require is_open(wanted, this_day)
  claim is_outlook(db, with_turn(db, id, wanted), this_day, id, result)

  trial = with_turn(db, id, wanted)
  (before, after) = (plan.current(db, this_day), plan.current(trial, this_day))
  bloom = plan.bloom_of(trial, after.years, id, wanted)
  outlook = Outlook {
    free_period: if after.is_granted(id) {
      none
    } else {
      turns.free_period_of(trial, this_day, after, bloom, wanted)
    },
    clashes: turns.clashes_of(trial, this_day, after, bloom, wanted),
    displaced: displaced(db, before, after, id),
  }

  prove are_all_clashes(trial, this_day, after, wanted, outlook.clashes)
  prove if outlook.clashes.first() is some(clash) {
    is_in_the_way(trial, this_day, after, clash.other.id, wanted)
  }

  prove if outlook.clashes.first() is not none { not grants(after, id) }
  prove outlook.clashes.is_empty() == grants(after, id)
  prove is_free(trial, this_day, after, wanted, outlook.free_period)
  outlook
}

fn displaced(db: State, before: Plan, after: Plan, id: Text) -> List<Crop> {
  claim are_displaced(before, after, id, result)

  before.proposal.granted
    .filter(it => it.id != id and not after.is_granted(it.id))
    .map(it => turns.crop_of(db, it))
}

fn with_turn(db: State, id: Text, turn: Turn) -> State {
  claim identical(result, State { ..db, turns: result.turns })
  claim result.turns.row(id) == turn and result.turns.differs_only_at(db.turns, id)

  var trial = copy db
  trial.turns.put(id, turn)
  trial
}
