// Which flowering crops would spoil each other's seed.
import ../share/period { Period }

// One variety in flower in one garden, with all that the planner needs to know of it.
pub data Bloom {
  id: Text,
  garden_id: Text,
  variety_id: Text,
  species_id: Text,
  period: Period,
  harvest_year: Int,
  asked_at: Moment,
  is_given_back: Bool = false,
  waiting_species_id: Text? = none,
}

// While a correction to its species is waiting, it's of both.
pub fn Bloom.is_of(self, species_id: Text) -> Bool {
  @species_id == species_id or @waiting_species_id == species_id
}

// Pairs of gardens' ids. A pair counts in both directions, whichever way round it's listed.
pub type Neighbors = Set<(Text, Text)>

pub fn are_close(neighbors: Neighbors, a: Text, b: Text) -> Bool {
  a == b or neighbors.has((a, b)) or neighbors.has((b, a))
}

pub fn would_cross(a: Bloom, b: Bloom, neighbors: Neighbors) -> Bool {
  claim result == crosses(a, b, neighbors)

  a.period.overlaps(b.period)
    and (b.is_of(a.species_id) or (a.waiting_species_id is some(id) and b.is_of(id)))
    and a.variety_id != b.variety_id
    and are_close(neighbors, a.garden_id, b.garden_id)
}

// The brief's rule, for claims. It shares no code with `would_cross`, so that a slip there is
// caught.
pub spec fn crosses(a: Bloom, b: Bloom, neighbors: Neighbors) -> Bool {
  share_a_species = a.species_id == b.species_id
    or a.waiting_species_id == b.species_id
    or b.waiting_species_id == a.species_id
    or (a.waiting_species_id is not none and a.waiting_species_id == b.waiting_species_id)
  if not share_a_species or a.variety_id == b.variety_id { return false }
  if a.period.last < b.period.first or b.period.last < a.period.first { return false }
  a.garden_id == b.garden_id
    or neighbors.has((a.garden_id, b.garden_id))
    or neighbors.has((b.garden_id, a.garden_id))
}

// Returns those of `others` that `bloom` would cross with.
pub fn clashes(bloom: Bloom, others: [Bloom], neighbors: Neighbors) -> List<Bloom> {
  claim result == others.filter(other => crosses(bloom, other, neighbors))

  others.filter(other => would_cross(bloom, other, neighbors))
}

// The ids of each two that would cross, both ways round.
pub fn pairs(blooms: [Bloom], neighbors: Neighbors) -> List<(Text, Text)> {
  claim every (i, j) in result {
    any a in blooms {
      any b in blooms { a.id == i and b.id == j and crosses(a, b, neighbors) }
    }
  }

  claim every a in blooms {
    every b in blooms {
      if crosses(a, b, neighbors) { result.has((a.id, b.id)) }
    }
  }

  blooms.flat_map(a => clashes(a, blooms, neighbors).map(b => (a.id, b.id)))
}
