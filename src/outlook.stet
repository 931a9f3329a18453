// What would come of a request, for a grower who is still choosing dates. Nothing is saved.
import time { Date }
import server/backend { Now, User }
import ../share/period { Period }
import ./access
import ./crossing { Bloom, are_close }
import ./plan { Plan }
import ./requests { Request }
import ./state { State, Turn }
import ./today { today }
import ./turns { Clash, Crop, ShownTurn }

// The turns and requests of this variety's species, in this garden and its neighbors.
export query nearby(
  user: User,
  db: State,
  now: Now,
  garden_id: Text,
  variety_id: Text,
) -> List<ShownTurn> {
  member = access.member(user)
  (varieties, neighbors) = (access.all_varieties(db, member), access.neighbors(db, member))
  listed = turns.shown(db, member, today(now), turn => {
    are_close(neighbors, turn.garden_id, garden_id)
      and varieties.get(turn.variety_id)?.species_id == varieties.get(variety_id)?.species_id
  })

  listed
    .filter(it => it.status is :proposed | :clashing | :confirmed | :flowering)
    .sorted_by(it => it.crop.period.first)
}

// It would be proposed if it has no `clashes`. `displaced` are proposed now, and wouldn't be then.
pub data Outlook { clashes: List<Clash>, displaced: List<Crop>, free_period: Period? }

// `moved_id` is the request that this would replace. Gives none for one that can't be made at all.
export query of(user: User, db: State, now: Now, request: Request, moved_id: Text?) -> Outlook? {
  Request { garden_id, variety_id, period } = request
  access.check_grows_in(db, access.member(user), garden_id)
  if not db.varieties.has(variety_id) { return none }
  requests.check_period(period, today(now)) catch _ { return none }

  id = moved_id else ""
  saved = db.turns.get(id)
  asked_at: Moment = if saved is some(same) and same.period == period { same.asked_at } else { now }
  wanted = plan.bloom_of(db, id, Turn { garden_id, variety_id, period, asked_at })
  (before, after) = (plan.current(db, today(now)), plan_with(db, wanted, today(now)))
  Outlook {
    free_period: if after.is_granted(id) { none } else { after.free_period(wanted, today(now)) },
    clashes: turns.clashes_of(db, after, wanted),
    displaced: before.proposal.granted
      .filter(it => it.id != id and not after.is_granted(it.id))
      .map(it => turns.crop_of(db, it)),
  }
}

fn plan_with(db: State, wanted: Bloom, this_day: Date) -> Plan {
  var open = plan.open_requests(db, this_day)
  if open.find_where(it => it.id == wanted.id) is some(at) {
    open[at] = wanted
  } else {
    open.push(wanted)
  }

  plan.for_requests(db, open, this_day)
}
