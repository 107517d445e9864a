// Short ways for tests to write the study's values.
import time { Date }
import ./bands { Bands }
import ./birds { Capture }
import ./seasons { Season }

pub fn day(text: Str) -> Date { Date.parse(text) else panic("that isn't a date") }

pub fn caught(date: Str, bands: Bands) -> Capture {
  Capture { date: day(date), bands, released_with: bands }
}

// January to April of that year.
pub fn wet_season(year: Int) -> Season {
  Season { first_day: day("{year}-01-01"), last_day: day("{year}-04-30") }
}
