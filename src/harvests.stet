// Which turns have crossed. None of this is saved, so it always goes by the records as they stand.
import time { Date }
import ../share/period { Period }
import ./crossing { Bloom, Neighbors }
import ./plan
import ./state { State }

// Another turn that one has crossed with, and the days that they've shared so far.
pub data Crossing { key turn_id: Text, variety: Text, garden: Text, days: Period }

// Every turn that's confirmed or was given back in flower, in any year.
pub type Flowering { blooms: List<Bloom>, neighbors: Neighbors }

pub fn flowering(db: State) -> Flowering {
  Flowering { blooms: plan.blooms(db, turn => turn.flowers()), neighbors: db.neighbor_pairs() }
}

// `bloom` has to be one of those turns.
pub fn Flowering.crossings(self, db: State, bloom: Bloom, today: Date) -> List<Crossing> {
  if today < bloom.period.first { return [] }
  crossing.clashes(bloom, @blooms, @neighbors)
    .filter(other => other.period.first <= today)
    .map(other => Crossing {
      turn_id: other.id,
      variety: db.varieties.get(other.variety_id)?.name else panic("a turn's variety exists"),
      garden: db.gardens.get(other.garden_id)?.name else panic("a turn's garden exists"),
      days: Period {
        first: max(bloom.period.first, other.period.first),
        last: min(min(bloom.period.last, other.period.last), today),
      },
    })
}
