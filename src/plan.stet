// Gives the planner the saved turns that still matter.
import time { Date }
import ./crossing { Bloom, Neighbors }
import ./planner { Proposal }
import ./state { State, Turn }

// There's one plan for every season, since a turn can run on past New Year.
pub data Plan { confirmed: List<Bloom>, proposal: Proposal, neighbors: Neighbors }

pub fn current(db: State, today: Date) -> Plan {
  (confirmed, neighbors) = (confirmed_turns(db, today), db.neighbor_pairs())
  proposal = planner.propose(confirmed, open_requests(db, today), neighbors)
  Plan { confirmed, proposal, neighbors }
}

pub fn Plan.is_granted(self, id: Str) -> Bool { @proposal.granted.any(it => it.id == id) }

// Whatever is confirmed or proposed that this would cross with.
pub fn Plan.clashes(self, request: Bloom) -> List<Bloom> {
  crossing.clashes(request, @confirmed + @proposal.granted, @neighbors)
}

// Finds two confirmed turns that would cross, among those that aren't over.
pub fn crossing_turns(db: State, today: Date) -> (Bloom, Bloom)? {
  claim if result is none { are_apart(db, today) }

  crossing.find_pair(confirmed_turns(db, today), db.neighbor_pairs())
}

// Those that aren't over.
pub fn confirmed_turns(db: State, today: Date) -> List<Bloom> {
  claim every id: Text {
    if db.turns.row(id) is some(turn) and is_held(turn, today) {
      any bloom in result { describes(db, bloom, turn) }
    }
  }

  blooms(db, turn => turn.stage is :confirmed and today <= turn.period.last)
}

pub fn open_requests(db: State, today: Date) -> List<Bloom> {
  blooms(db, turn => turn.is_open(today))
}

fn blooms(db: State, is_wanted: fn(Turn) -> Bool) -> List<Bloom> {
  db.turns.all()
    .to_list()
    .filter(((_, turn)) => is_wanted(turn))
    .map(((id, turn)) => bloom_of(db, id, turn))
}

pub fn bloom_of(db: State, id: Text, turn: Turn) -> Bloom {
  claim result.id == id and describes(db, result, turn)

  variety = db.varieties.get(turn.variety_id) else panic("a turn's variety exists")
  Bloom {
    id,
    garden_id: turn.garden_id,
    variety_id: turn.variety_id,
    species_id: variety.species_id,
    period: turn.period,
    harvest_year: variety.harvest_year,
    asked_at: turn.asked.at,
  }
}

// ## The brief's rule, in terms of the saved rows

pub spec fn are_apart(db: State, today: Date) -> Bool {
  every i: Text {
    every j: Text {
      if db.turns.row(i) is some(a)
          and db.turns.row(j) is some(b)
          and is_held(a, today)
          and is_held(b, today) {
        not turns_cross(db, a, b)
      }
    }
  }
}

spec fn is_held(turn: Turn, today: Date) -> Bool {
  turn.stage is :confirmed and today <= turn.period.last
}

spec fn turns_cross(db: State, a: Turn, b: Turn) -> Bool {
  a.variety_id != b.variety_id
    and db.varieties.row(a.variety_id) is some(one)
    and db.varieties.row(b.variety_id) is some(other)
    and one.species_id == other.species_id
    and a.period.first <= b.period.last
    and b.period.first <= a.period.last
    and (a.garden_id == b.garden_id
      or db.neighbors.row((a.garden_id, b.garden_id)) is not none
      or db.neighbors.row((b.garden_id, a.garden_id)) is not none)
}

spec fn describes(db: State, bloom: Bloom, turn: Turn) -> Bool {
  bloom.garden_id == turn.garden_id
    and bloom.variety_id == turn.variety_id
    and bloom.period == turn.period
    and bloom.asked_at == turn.asked.at
    and db.varieties.row(turn.variety_id) is some(variety)
    and bloom.species_id == variety.species_id
    and bloom.harvest_year == variety.harvest_year
}
