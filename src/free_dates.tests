import ./planner
import ./planner { bloom, may, numbered, row_of_gardens }

// Days count from the start of May, and the request is for the 11th to the 20th.
fn suggested(taken: [Bloom], today: Int = -100) -> Period? {
  nearest(bloom("k1", "a", 11, 20), taken, row_of_gardens(), may(today))
}

fn days(first: Int, last: Int) -> Period { Period { first: may(first), last: may(last) } }

test "the nearer side is suggested, and the later one in a tie" {
  expect suggested([bloom("k2", "b", 18, 40)]) == days(8, 17)
  expect suggested([bloom("k2", "b", 1, 12)]) == days(13, 22)
  expect suggested([bloom("k2", "b", 11, 20)]) == days(21, 30)
}

test "days that have passed, and gaps that are too short, aren't suggested" {
  expect suggested([bloom("k2", "b", 18, 40), bloom("k3", "a", 50, 55)], today: 9) == days(56, 65)
}

test "nothing is suggested over 60 days away" {
  expect suggested([bloom("k2", "b", -90, 70)]) == days(71, 80)
  expect suggested([bloom("k2", "b", -90, 71)]) is none
}

test "a request that takes the suggestion is granted, and nobody else loses by it" (
  wishes: List<planner.Wish>,
) {
  (requests, neighbors) = (numbered(wishes), row_of_gardens())
  before = planner.propose([], requests, neighbors)
  loser = before.passed_over.first() else return
  period = nearest(loser, before.granted, neighbors, may(0)) else return
  moved = Bloom { ..loser, period, asked_at: Moment.epoch() + 100h }
  after = planner.propose([], requests.filter(it => it.id != loser.id) + [moved], neighbors)
  expect period.days() == loser.period.days()
  expect after.granted.has(moved) and after.granted.filter(it => it != moved) == before.granted
}
