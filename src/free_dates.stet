// Finds dates to suggest to a grower whose request clashes.
import time { Date }
import ../share/period { Period }
import ./crossing { Bloom, Neighbors, crosses, would_cross }

// Sowing earlier or later can shift a crop's flowering by a couple of months, but hardly more.
const max_shift_days = 60

// Returns the nearest period of the same length that crosses with none of `taken`. If there's one
// as near on each side, it's the later, since the seed may not have been sown yet.
pub fn nearest(request: Bloom, taken: [Bloom], neighbors: Neighbors, today: Date) -> Period? {
  claim if result is some(period) {
    today <= period.first
      and every other in taken { not crosses(Bloom { ..request, period }, other, neighbors) }
  }

  var moved = copy request
  for distance in 1..=max_shift_days {
    for shift in [distance, -distance] {
      moved.period = request.period.shifted(shift) else continue
      is_in_reach = today <= moved.period.first and moved.period.season() <= today.year + 1
      if is_in_reach and not taken.any(other => would_cross(moved, other, neighbors)) {
        return moved.period
      }
    }
  }

  none
}
