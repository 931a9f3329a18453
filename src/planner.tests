import time { Date }
import ../share/period { Period }

// Gardens a, b, c and d stand in a row, and each is close only to the next.
pub fn row_of_gardens() -> Neighbors {
  pairs: List<(Text, Text)> = [("a", "b"), ("c", "b"), ("c", "d")]
  Set.of(pairs)
}

pub fn may(day: Int) -> Date {
  Date.of(2027, 5, 1)?.plus_days(day - 1) else panic("no such day")
}

// A variety's species is its first letter, and the days count from the start of May.
pub fn bloom(
  variety: Str,
  garden: Str,
  first: Int,
  last: Int,
  year: Int = 2020,
  asked: Int = 0,
) -> Bloom {
  Bloom {
    id: "{variety} in {garden}",
    garden_id: garden,
    variety_id: variety,
    species_id: variety.first_bytes(1),
    period: Period { first: may(first), last: may(last) },
    harvest_year: year,
    asked_at: Moment.epoch() + 1s * asked,
  }
}

fn granted(requests: [Bloom], confirmed: [Bloom] = []) -> List<Text> {
  propose(confirmed, requests, row_of_gardens()).granted.map(it => it.id)
}

test "older seed wins, in the same garden or the next, though it asked later" {
  newer = bloom("k1", each("a", "b", "c"), 1, 10, year: 2025)
  expect granted([newer, bloom("k2", "b", 5, 15, year: 2019, asked: 1)]) == ["k2 in b"]
}

test "between seeds of one year, whoever asked first wins" {
  expect granted([bloom("k1", "a", 1, 10, asked: 2), bloom("k2", "a", 1, 10, asked: 1)])
    == ["k2 in a"]
}

test "one shared day is a clash, and the next day is free" {
  expect granted([bloom("k1", "a", 1, 10), bloom("k2", "a", 10, 20)]).size == 1
  expect granted([bloom("k1", "a", 1, 10), bloom("k2", "a", 11, 20)]).size == 2
}

test "the same variety, another species and a neighbor's neighbor may all flower together" {
  other = each(bloom("k1", "b", 1, 10), bloom("m1", "a", 1, 10), bloom("k2", "c", 1, 10))
  expect granted([bloom("k1", "a", 1, 10), other]).size == 2
}

test "a confirmed turn beats the oldest seed" {
  turn = bloom("k1", "a", 1, 10, year: 2026)
  expect granted([bloom("k2", "b", 1, 10, year: 1950)], confirmed: [turn]).is_empty()
}

test "a request that's passed over stands in nobody's way" {
  requests = [
    bloom("k3", "c", 1, 10, year: 2022),
    bloom("k2", "b", 1, 10, year: 2021),
    bloom("k1", "a", 1, 10, year: 2020),
  ]
  expect granted(requests) == ["k1 in a", "k3 in c"]
}

test "no requests make an empty proposal" { expect granted([]).is_empty() }

pub type Small = Int where 0 <= it <= 3
pub data Wish { variety: Small, garden: Small, week: Small, weeks: Small, age: Small }

pub fn numbered(wishes: [Wish]) -> List<Bloom> {
  List.filled_by(wishes.size, i => {
    Wish { variety, garden, week, weeks, age } = wishes[i]
    (first, last) = (week * 7, (week + weeks) * 7)
    request = bloom(["k1", "k2", "k3", "m1"][variety], ["a", "b", "c", "d"][garden], first, last)
    Bloom { ..request, id: "{i}", harvest_year: 2026 - age, asked_at: Moment.epoch() + 1s * i }
  })
}

// A steward confirms one year at a time, and that mustn't change the answer for the other year.
test "confirming part of a proposal leaves the rest as it was" (wishes: List<Wish>, week: Small) {
  requests = numbered(wishes)
  proposed = propose([], requests, row_of_gardens()).granted
  confirmed = proposed.filter(it => it.period.first == may(week * 7))
  expect granted(requests.filter(it => not confirmed.has(it)), confirmed: confirmed)
    == proposed.filter(it => not confirmed.has(it)).map(it => it.id)
}
