import time { Date }

// The days on which a crop may flower, including the first and the last.
pub data Period { first: Date, last: Date }
  where first <= last, "The last day can't come before the first."

pub fn Period.overlaps(self, other: Period) -> Bool {
  claim result == (any day: Date { @first <= day <= @last and other.first <= day <= other.last })

  @first <= other.last and other.first <= @last
}

pub fn Period.shared_with(self, other: Period) -> Period? {
  if @overlaps(other) {
    Period { first: max(@first, other.first), last: min(@last, other.last) }
  } else {
    none
  }
}

pub fn Period.shifted(self, days: Int) -> Period? {
  Period { first: try @first.plus_days(days), last: try @last.plus_days(days) }
}

pub fn Period.days(self) -> Int { @last.day_number() - @first.day_number() + 1 }

// A turn belongs to the season in which it starts.
pub fn Period.season(self) -> Int { @first.year }
