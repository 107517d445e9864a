// What banders have recorded of one bird, and when it could have been alive.
import time { Date }
import server/store
import ./bands { Bands }

// Darwin's finches have been known to reach about 17. Erring high only leaves a sighting
// uncredited, while erring low could credit it to the wrong bird.
const max_years_since_capture = 20

// The number that banders know a bird by. It has no lower case, so "a1" and "A1" can't be two
// birds.
pub type BirdId = Text
  where 1 <= it.size <= 32 and it.bytes.all(c => c is 'A'..='Z' | '0'..='9' | '-'),
    "must be 1 to 32 capital letters, digits and hyphens"

pub type Bird {
  pub readonly bands: Bands,
  pub readonly caught_on: List<Date>,  // in the order that they were posted
  pub readonly died_on: Date? = none,
  pub readonly died_from_capture: Bool = false,
}
  // No bird is caught after its death.
  claim if @died_on is some(death) {
    every day in @caught_on { day <= death }
  }

  // Only a death is marked.
  claim if @died_from_capture { @died_on is not none }

pub Bird is store.Row
pub Bird is Equal

// Why a new record can't be true of the bird.
pub type Contradiction = other_bands | caught_after_death

pub fn Bird.new(bands: Bands, banded_on: Date) -> Bird { Bird { bands, caught_on: [banded_on] } }

// Only a capture says what a bird wears, so `bands` means nothing once they've all been withdrawn.
pub fn Bird.known_bands(self) -> Bands? {
  if @caught_on.is_empty() { none } else { @bands }
}

// While a bird has no captures, the next may name any bands.
pub spec fn Bird.rules_out_capture(self, bands: Bands, day: Date) -> Bool {
  (@caught_on.size > 0 and bands != @bands) or (@died_on is some(death) and death < day)
}

// A second capture on the same day adds nothing.
pub fn Bird.add_capture(edit self, bands: Bands, day: Date) {
  claim fails == (old self).rules_out_capture(bands, day)
  claim if succeeds { @caught_on.has(day) }
  claim every earlier in old @caught_on { @caught_on.has(earlier) }

  if not @caught_on.is_empty() and bands != @bands { fail Contradiction.other_bands }
  if @was_dead_before(day) { fail Contradiction.caught_after_death }
  @bands = bands
  @caught_on.push_unique(day)
}

pub fn Bird.remove_capture(edit self, day: Date) { @caught_on.retain(caught => caught != day) }

pub fn Bird.set_death(edit self, day: Date, from_capture: Bool = false) {
  if @caught_on.any(caught => caught > day) { fail Contradiction.caught_after_death }
  @died_on = day
  @died_from_capture = from_capture
}

pub fn Bird.clear_death(edit self) {
  @died_on = none
  @died_from_capture = false
}

pub fn Bird.has_records(self) -> Bool { not @caught_on.is_empty() or @died_on is not none }

fn Bird.was_dead_before(self, day: Date) -> Bool { @died_on is some(death) and death < day }

pub fn Bird.could_be_alive(self, day: Date) -> Bool {
  // No bird is seen before it was banded, or after it died.
  claim if every caught in @caught_on { day < caught } { not result }
  claim if @died_on is some(death) and death < day { not result }

  // A bird that was certainly alive is never ruled out, however old it was.
  claim if @caught_on.any(caught => caught <= day) and @caught_on.any(caught => day <= caught) {
    result
  }

  // Unless it's known to be dead, a bird is a candidate for 20 calendar years after each capture,
  // and no longer after its last. The limit is written out, so that a slip in the constant shows.
  claim every caught in @caught_on {
    if caught <= day and day.year <= caught.year + 20 and day <= (@died_on else day) { result }
  }

  claim if every caught in @caught_on { day.year > caught.year + 20 } { not result }

  was_banded = @caught_on.any(caught => caught <= day)
  is_young_enough = @caught_on.any(caught => day.year - caught.year <= max_years_since_capture)
  was_banded and is_young_enough and not @was_dead_before(day)
}
