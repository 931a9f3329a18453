// Gives the planner the saved turns that still matter.
import time { Date }
import ../share/period { Period }
import ./crossing { Bloom, Neighbors }
import ./free_dates
import ./harvest_spec { are_last_harvests }
import ./harvests { Years, last_harvests, year_of }
import ./plan_spec {
  are_together, is_bloom_of, favors_oldest_seed, grants, grants_no_clash, is_held, is_plan_of,
  lists_held, lists_open, none_are_brought_together, turns_cross,
}
import ./planner { Proposal }
import ./state { State, Turn }

// There's one plan for every season, since a turn can run on past New Year.
pub data Plan { held: List<Bloom>, proposal: Proposal, neighbors: Neighbors, years: Years }

pub fn current(db: State, today: Date) -> Plan {
  claim is_plan_of(db, today, result)
  claim are_last_harvests(db, result.years)
  claim grants_no_clash(db, today, result)
  claim favors_oldest_seed(db, today, result)

  years = last_harvests(db)
  (held, neighbors) = (held_by(db, years, today), db.neighbor_pairs())
  proposal = planner.propose(held, open_requests(db, years, today), neighbors)
  Plan { held, proposal, neighbors, years }
}

// The requests that confirming this season would grant, by id.
pub fn proposed_in(db: State, year: Int, today: Date) -> Map<Text, Turn> {
  claim every id: Text {
    result.has(id)
      == (grants(current(db, today), id) and db.turns.row(id)?.period.first.year == year)
  }

  claim every id, request in result { db.turns.row(id) == request and request.is_open(today) }
  claim every _, a in result {
    every _, b in result { not turns_cross(db, a, b) }
  }

  claim every _, request in result {
    every id: Text {
      if db.turns.row(id) is some(turn) and is_held(turn, today) {
        not turns_cross(db, request, turn)
      }
    }
  }

  plan = current(db, today)
  var proposed = db.turns.all().to_map()
  proposed.retain(
    (id, turn) => turn.is_open(today) and turn.period.season() == year and plan.is_granted(id)
  )
  proposed
}

pub fn Plan.is_granted(self, id: Str) -> Bool {
  claim result == grants(self, id)

  @proposal.granted.any(it => it.id == id)
}

// Whatever is held or proposed that this would cross with.
pub fn Plan.clashes(self, request: Bloom) -> List<Bloom> {
  crossing.clashes(request, @held, @neighbors)
    + crossing.clashes(request, @proposal.granted, @neighbors)
}

pub fn Plan.free_period(self, request: Bloom, today: Date) -> Period? {
  free_dates.nearest(request, @held + @proposal.granted, @neighbors, today)
}

// The ids of each two held turns that would cross, going by the records without the corrections
// that wait. Only a clock that was wrong can leave any.
pub fn crossing_turns(db: State, today: Date) -> List<(Text, Text)> {
  claim every i: Text {
    every j: Text { result.has((i, j)) == are_together(db, today, i, j) }
  }

  held = held_turns(db, today).map(it => Bloom { ..it, waiting_species_id: none })
  crossing.pairs(held, db.neighbor_pairs_in_effect())
}

// Whether `after` has no such turns that `before` didn't.
pub fn brings_none_together(before: State, after: State, today: Date) -> Bool {
  claim result == none_are_brought_together(before, after, today)

  crossed = crossing_turns(after, today)
  if crossed.is_empty() { return true }
  already = crossing_turns(before, today)
  crossed.all(pair => already.has(pair))
}

// Those that are confirmed or were given back in flower, and aren't over.
pub fn held_turns(db: State, today: Date) -> List<Bloom> {
  claim lists_held(db, today, result)

  held_by(db, last_harvests(db), today)
}

fn held_by(db: State, years: Years, today: Date) -> List<Bloom> {
  proved require are_last_harvests(db, years)
  claim lists_held(db, today, result)

  blooms(db, years, turn => turn.holds_days(today))
}

fn open_requests(db: State, years: Years, today: Date) -> List<Bloom> {
  proved require are_last_harvests(db, years)
  claim lists_open(db, today, result)

  blooms(db, years, turn => turn.is_open(today))
}

pub fn blooms(db: State, years: Years, is_wanted: fn(Turn) -> Bool) -> List<Bloom> {
  db.turns.all()
    .to_list()
    .filter(((_, turn)) => is_wanted(turn))
    .map(((id, turn)) => bloom_of(db, years, id, turn))
}

pub fn bloom_of(db: State, years: Years, id: Text, turn: Turn) -> Bloom {
  claim result.id == id and is_bloom_of(db, result, turn)
  claim result.harvest_year == years.get(turn.variety_id)

  variety = db.known_variety(turn.variety_id)
  Bloom {
    id,
    garden_id: turn.garden_id,
    variety_id: turn.variety_id,
    species_id: variety.species_id,
    period: turn.period,
    harvest_year: year_of(years, turn.variety_id),
    asked_at: turn.asked_at,
    is_given_back: turn.stage is :given_back,
    waiting_species_id: variety.waiting_species_id,
  }
}
