// Finds dates to suggest to a grower whose request clashes.
import time { Date }
import ../share/period { Period }
import ./crossing { Bloom, Neighbors, crosses, would_cross }

// Sowing earlier or later can shift a crop's flowering by a couple of months, but hardly more.
const max_shift_days = 60

// Returns the nearest period of the same length that neither crosses with nor repeats any of
// `taken`. If there's one as near on each side, it's the later, since the seed may not have been
// sown yet.
pub fn nearest(request: Bloom, taken: [Bloom], neighbors: Neighbors, today: Date) -> Period? {
  claim if result is some(period) {
    moved = Bloom { ..request, period }
    today <= period.first
      and period.first.year <= today.year + 1
      and period.days() == request.period.days()
      and every other in taken {
        not crosses(moved, other, neighbors) and not repeats(moved, other)
      }
  }

  var moved = copy request
  for distance in 1..=max_shift_days {
    for shift in [distance, -distance] {
      moved.period = request.period.shifted(shift) else continue
      is_in_reach = today <= moved.period.first and moved.period.season() <= today.year + 1
      if not is_in_reach { continue }
      is_taken = taken.any(other => would_cross(moved, other, neighbors) or repeats(moved, other))
      if not is_taken { return moved.period }
    }
  }

  none
}

// A garden can't ask twice for one variety on the very same dates, unless it gave them back.
fn repeats(a: Bloom, b: Bloom) -> Bool {
  not b.is_given_back
    and a.garden_id == b.garden_id
    and a.variety_id == b.variety_id
    and a.period == b.period
}
