// Short ways for tests to write the study's values.
import time { Date }
import ./seasons { Season }

pub fn day(text: Str) -> Date { Date.parse(text) else panic("that isn't a date") }

// January to April of that year.
pub fn wet_season(year: Int) -> Season {
  Season { first_day: day("{year}-01-01"), last_day: day("{year}-04-30") }
}
