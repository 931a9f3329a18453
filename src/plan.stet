// Gives the planner the saved turns that still matter.
import time { Date }
import ./crossing { Bloom, Neighbors }
import ./planner { Proposal }
import ./state { State, Turn }

// There's one plan for every season, since a turn can run on past New Year.
pub data Plan { confirmed: List<Bloom>, proposal: Proposal, neighbors: Neighbors }

pub fn current(db: State, today: Date) -> Plan {
  (confirmed, neighbors) = (confirmed_turns(db, today), db.neighbor_pairs())
  proposal = planner.propose(confirmed, open_requests(db, today), neighbors)
  Plan { confirmed, proposal, neighbors }
}

pub fn Plan.is_granted(self, id: Str) -> Bool { @proposal.granted.any(it => it.id == id) }

// Whatever is confirmed or proposed that this would cross with.
pub fn Plan.clashes(self, request: Bloom) -> List<Bloom> {
  crossing.clashes(request, @confirmed + @proposal.granted, @neighbors)
}

// Finds two confirmed turns that would cross, among those that aren't over.
pub fn crossing_turns(db: State, today: Date) -> (Bloom, Bloom)? {
  (confirmed, neighbors) = (confirmed_turns(db, today), db.neighbor_pairs())
  for a in confirmed {
    for b in confirmed {
      if crossing.would_cross(a, b, neighbors) { return (copy a, copy b) }
    }
  }

  none
}

// Those that aren't over.
pub fn confirmed_turns(db: State, today: Date) -> List<Bloom> {
  blooms(db, turn => turn.stage is :confirmed and today <= turn.period.last)
}

pub fn open_requests(db: State, today: Date) -> List<Bloom> {
  blooms(db, turn => turn.is_open(today))
}

fn blooms(db: State, is_wanted: fn(Turn) -> Bool) -> List<Bloom> {
  var found = List<Bloom>()
  for row in db.turns.all() {
    if is_wanted(row.value()) { found.push(bloom_of(db, row.key(), row.value())) }
  }

  found
}

pub fn bloom_of(db: State, id: Text, turn: Turn) -> Bloom {
  variety = db.varieties.get(turn.variety_id) else panic("a turn's variety exists")
  Bloom {
    id,
    garden_id: turn.garden_id,
    variety_id: turn.variety_id,
    species_id: variety.species_id,
    period: turn.period,
    harvest_year: variety.harvest_year,
    asked_at: turn.asked.at,
  }
}
