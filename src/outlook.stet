// What would come of a request, for a grower who is still choosing dates. Nothing is saved.
import time { Date }
import server/backend { Now, User }
import ../share/period { Period }
import ./access
import ./access { Member }
import ./crossing { are_close }
import ./plan
import ./requests { Request }
import ./state { State, Turn }
import ./today { today }
import ./turns { Clash, Crop, ShownTurn }

// The turns and requests of this variety's species, in this garden and its neighbors.
export query nearby(
  user: User,
  db: State,
  now: Now,
  garden_id: Text,
  variety_id: Text,
) -> List<ShownTurn> {
  member = access.member(user)
  (varieties, neighbors) = (access.all_varieties(db, member), access.neighbors(db, member))
  listed = turns.shown(db, member, today(now), turn => {
    are_close(neighbors, turn.garden_id, garden_id)
      and varieties.get(turn.variety_id)?.species_id == varieties.get(variety_id)?.species_id
  })

  listed
    .filter(it => it.status is :proposed | :clashing | :confirmed | :flowering)
    .sorted_by(it => it.crop.period.first)
}

// It would be proposed if it has no `clashes`. `displaced` are proposed now, and wouldn't be then.
pub data Outlook { clashes: List<Clash>, displaced: List<Crop>, free_period: Period? }

// The id that a new request has in a trial. No saved turn has it.
const trial_id = "trial"

// `moved_id` is the request that this would replace. Gives none for one that can't be made at all.
export query of(user: User, db: State, now: Now, request: Request, moved_id: Text?) -> Outlook? {
  member = access.member(user)
  access.check_grows_in(db, member, request.garden_id)
  wanted = try wanted_turn(db, member, now, request, moved_id)
  if_saved(db, moved_id else trial_id, wanted, today(now))
}

// The row that asking or moving would leave, unless that would be refused.
fn wanted_turn(db: State, member: Member, now: Moment, request: Request, moved_id: Text?) -> Turn? {
  if moved_id is some(id) {
    saved = access.turn(db, member, id, :move, today(now)) catch _ { return none }
    if saved.garden_id != request.garden_id or saved.variety_id != request.variety_id {
      return none
    }

    if saved.period == request.period {
      return if saved.is_open(today(now)) { saved } else { none }
    }
  }

  requests.checked_turn(db, moved_id else trial_id, request, now) catch _ { return none }
}

fn if_saved(db: State, id: Text, wanted: Turn, this_day: Date) -> Outlook {
  trial = with_turn(db, id, wanted)
  (before, after) = (plan.current(db, this_day), plan.current(trial, this_day))
  bloom = plan.bloom_of(trial, id, wanted)
  Outlook {
    free_period: if after.is_granted(id) { none } else { after.free_period(bloom, this_day) },
    clashes: turns.clashes_of(trial, after, bloom),
    displaced: before.proposal.granted
      .filter(it => it.id != id and not after.is_granted(it.id))
      .map(it => turns.crop_of(db, it)),
  }
}

fn with_turn(db: State, id: Text, turn: Turn) -> State {
  var trial = copy db
  trial.turns.put(id, turn)
  trial
}
