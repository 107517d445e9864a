// Field seasons, which are the sampling occasions of the study.
import time { Date }

pub const max_name_bytes = 64

// Both days are part of the season.
pub data Season { first_day: Date, last_day: Date } where first_day <= last_day

pub fn Season.includes(self, day: Date) -> Bool {
  // Other claims call this, so only its own would notice a slip at either end.
  claim result == not (day < @first_day or day > @last_day)

  @first_day <= day <= @last_day
}

pub fn Season.overlaps(self, other: Season) -> Bool {
  claim result == any day: Date { @includes(day) and other.includes(day) }

  @includes(other.first_day) or other.includes(@first_day)
}

// No day is in two of the seasons.
pub spec fn are_apart(seasons: [Season]) -> Bool {
  every later in 0..seasons.size {
    every earlier in 0..later { not seasons[earlier].overlaps(seasons[later]) }
  }
}
