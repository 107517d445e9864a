// Inputs that several routes take.
import error
import time { Date }
import server/http
import ./bands { Reading, shows_a_band }

pub type PageSize = Int where 1 <= it <= 1_000
pub data PageQuery is http.Query { from: Text = "", limit: PageSize = 100 }

// The date in the Galápagos is never ahead of UTC's, so a record made there today always passes.
pub fn check_not_future(date: Date, now: Moment) {
  error.check(date <= time.date(now), "that date is in the future", code: "future_date")
}

// The store's rule has its own copy of this, and state.stet says why.
const earliest_year = 1900

// Call this before `database.write`, so that it comes ahead of the 409 for a reused key too.
pub fn check_not_early(date: Date) {
  error.check(
    date.year >= earliest_year,
    "a date can't be before {earliest_year}-01-01",
    code: "early_date",
  )
}

pub fn check_shows_a_band(reading: Reading) {
  error.check(shows_a_band(reading), "at least one band has to be named", code: "no_bands")
}
