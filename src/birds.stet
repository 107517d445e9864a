// What banders have recorded of one bird, when it could have been alive, and what it could have
// been wearing.
import json { Json }
import time { Date }
import server/store
import ./bands { Bands, Reading, fits, possible_readings }

// The number that banders know a bird by. It has no lower case, so "a1" and "A1" can't be two
// birds.
pub type BirdId = Text
  where 1 <= it.size <= 32 and it.bytes.all(c => c is 'A'..='Z' | '0'..='9' | '-'),
    "must be 1 to 32 capital letters, digits and hyphens"

// `bands` is what the bird wore when it was caught, or what was put on if it had none.
pub data Capture { date: Date, bands: Bands, released_with: Bands }
pub Capture is Json

fn Capture.names(self, bands: Bands) -> Bool { bands == @bands or bands == @released_with }

fn Capture.follows_on_from(self, earlier: Capture) -> Bool { @names(earlier.released_with) }

pub type Bird {
  pub readonly captures: List<Capture>,
  pub readonly died_on: Date? = none,
  pub readonly died_from_capture: Bool = false,
}
  // The captures are earliest first, and no day has two.
  claim every at in 1..@captures.size { @captures[at - 1].date < @captures[at].date }

  // No bird is caught after its death.
  claim if @died_on is some(death) {
    every capture in @captures { capture.date <= death }
  }

  // Only a death is marked.
  claim if @died_from_capture { @died_on is not none }

pub Bird is Equal

pub fn Bird.new(banding: Capture) -> Bird { Bird { captures: [banding] } }

pub fn Bird.caught_on(self) -> List<Date> { @captures.map(capture => capture.date) }

pub fn Bird.latest_bands(self) -> Bands? { @captures.last()?.released_with }

pub fn Bird.has_records(self) -> Bool { not @captures.is_empty() or @died_on is not none }

fn Bird.was_dead_before(self, day: Date) -> Bool { @died_on is some(death) and death < day }

// The position of the first capture after that day, or the end of the list if there's none.
fn Bird.position_after(self, day: Date) -> Int {
  claim 0 <= result <= @captures.size
  claim every at, capture in @captures { (at < result) == (capture.date <= day) }

  @captures.partition_point(capture => capture.date <= day)
}

// No capture is dated strictly between these two days.
spec fn Bird.is_uncaught_between(self, first: Date, last: Date) -> Bool {
  every capture in @captures { capture.date <= first or last <= capture.date }
}

proof fn captures_are_in_order(bird: Bird) {
  claim every later in 0..bird.captures.size {
    every earlier in 0..later { bird.captures[earlier].date < bird.captures[later].date }
  }
}

// ## Which records it accepts

// Why a new record can't be true of the bird.
pub type Contradiction = other_bands | other_bands_that_day | caught_after_death

// The new capture follows on from the one just before it, or the one just after it follows on from
// it. This goes by the captures' dates alone, and not by their positions.
spec fn Bird.links_up_with(self, new: Capture) -> Bool {
  with_earlier = any earlier in @captures {
    earlier.date < new.date
      and @is_uncaught_between(earlier.date, new.date)
      and (new.bands == earlier.released_with or new.released_with == earlier.released_with)
  }

  with_later = any later in @captures {
    new.date < later.date
      and @is_uncaught_between(new.date, later.date)
      and (later.bands == new.released_with or later.released_with == new.released_with)
  }

  with_earlier or with_later
}

// A capture that doesn't link up may have a mistyped id, so the bander has to confirm it. While a
// bird has no captures, the next may name any bands.
pub spec fn Bird.rules_out_capture(self, new: Capture, bands_changed: Bool) -> Bool {
  (not bands_changed and @captures.size > 0 and not @captures.has(new) and not @links_up_with(new))
    or any capture in @captures { capture.date == new.date and capture != new }
    or (@died_on is some(death) and death < new.date)
}

// A second capture on the same day adds nothing.
pub fn Bird.add_capture(edit self, new: Capture, bands_changed: Bool = false) {
  claim fails == (old self).rules_out_capture(new, bands_changed)
  claim every capture: Capture {
    @captures.has(capture) == ((old @captures).has(capture) or (succeeds and capture == new))
  }

  // Unless a bander confirms it, a bird never loses the combination that it's now known by to a
  // capture that doesn't name it.
  claim if not bands_changed and (old self).latest_bands() is some(worn) {
    @latest_bands() == worn or new.bands == worn
  }

  at = @position_after(new.date)
  if @captures.get(at - 1) is some(first) and first.date == new.date {
    if first != new { fail Contradiction.other_bands_that_day }
    return
  }

  links_up = @captures.is_empty()
    or (@captures.get(at - 1) is some(earlier) and new.follows_on_from(earlier))
    or (@captures.get(at) is some(later) and later.follows_on_from(new))
  if not links_up and not bands_changed { fail Contradiction.other_bands }
  if @was_dead_before(new.date) { fail Contradiction.caught_after_death }
  @captures.insert(at, new)
}

// Returns false if the bird wasn't caught on that day.
pub fn Bird.remove_capture(edit self, day: Date) -> Bool {
  _ = @captures.remove(@captures.find_where(capture => capture.date == day) else return false)
  true
}

pub fn Bird.set_death(edit self, day: Date, from_capture: Bool = false) {
  if @captures.any(capture => capture.date > day) { fail Contradiction.caught_after_death }
  @died_on = day
  @died_from_capture = from_capture
}

pub fn Bird.clear_death(edit self) {
  @died_on = none
  @died_from_capture = false
}

// ## When it could be alive

// Darwin's finches have been known to reach about 17. Erring high only leaves a sighting
// uncredited, while erring low could credit it to the wrong bird.
const max_years_since_capture = 20

pub fn Bird.could_be_alive(self, day: Date) -> Bool {
  // No bird is seen before it was banded, or after it died.
  claim if every caught in @captures { day < caught.date } { not result }
  claim if @died_on is some(death) and death < day { not result }

  // A bird that was certainly alive is never ruled out, however old it was.
  claim if @captures.any(caught => caught.date <= day)
      and @captures.any(caught => day <= caught.date) {
    result
  }

  // Unless it's known to be dead, a bird is a candidate for 20 calendar years after each capture,
  // and no longer after its last. The limit is written out, so that a slip in the constant shows.
  claim every caught in @captures {
    if caught.date <= day and day.year <= caught.date.year + 20 and day <= (@died_on else day) {
      result
    }
  }

  claim if every caught in @captures { day.year > caught.date.year + 20 } { not result }

  was_banded = @captures.any(caught => caught.date <= day)
  is_young_enough = @captures.any(caught => day.year - caught.date.year <= max_years_since_capture)
  was_banded and is_young_enough and not @was_dead_before(day)
}

// ## What it could be wearing

// The reading fits a combination that the bird could have been wearing on that day. This goes by
// the captures' dates alone, and not by their positions.
pub spec fn Bird.fits_on(self, reading: Reading, day: Date) -> Bool {
  on_a_capture = any capture in @captures {
    capture.date == day and (fits(reading, capture.bands) or fits(reading, capture.released_with))
  }

  between_two = any earlier in @captures {
    any later in @captures {
      earlier.date < day < later.date
        and @is_uncaught_between(earlier.date, later.date)
        and (fits(reading, earlier.released_with) or fits(reading, later.bands))
    }
  }

  after_the_last = any last in @captures {
    last.date < day
      and every capture in @captures { capture.date <= last.date }
      and fits(reading, last.released_with)
  }

  on_a_capture or between_two or after_the_last
}

pub fn Bird.could_show(self, reading: Reading, day: Date) -> Bool {
  claim result == @fits_on(reading, day)

  // A bird is never taken to wear a combination that nobody recorded, such as a mixture of two.
  claim if result { @ever_fits(reading) }

  next = @position_after(day)
  proof captures_are_in_order(self)
  latest = @captures.get(next - 1) else return false
  if fits(reading, latest.released_with) { return true }
  if latest.date == day { return fits(reading, latest.bands) }

  // Nobody knows when a band came off, so it may already look as it did when it was next caught.
  @captures.get(next) is some(later) and fits(reading, later.bands)
}

// The reading fits a combination that the bird has worn at some time.
pub spec fn Bird.ever_fits(self, reading: Reading) -> Bool {
  any capture in @captures {
    fits(reading, capture.bands) or fits(reading, capture.released_with)
  }
}

fn Bird.combinations(self) -> List<Bands> {
  claim every bands: Bands {
    result.has(bands) == any capture in @captures { capture.names(bands) }
  }

  var worn = Set<Bands>()
  for done, capture in @captures {
    invariant every bands: Bands {
      worn.has(bands) == any earlier in @captures[..done] { earlier.names(bands) }
    }

    worn.add(capture.bands)
    worn.add(capture.released_with)
  }

  worn.keys()
}

// The readings that the bird is looked up by. One that fits two of its combinations comes twice.
pub fn Bird.readings(self) -> List<Reading> {
  claim every reading: Reading { result.has(reading) == @ever_fits(reading) }

  worn = @combinations()
  prove every capture in @captures { worn.has(capture.bands) and worn.has(capture.released_with) }
  readings = worn.flat_map(possible_readings)
  prove every bands in worn {
    every reading: Reading {
      if fits(reading, bands) { readings.has(reading) }
    }
  }

  readings
}

// The order in which a bird's captures were posted leaves no trace in what it could have worn.
pub proof fn only_records_matter(a: Bird, b: Bird, reading: Reading, day: Date) {
  require every capture: Capture { a.captures.has(capture) == b.captures.has(capture) }
  require a.died_on == b.died_on
  claim a.fits_on(reading, day) == b.fits_on(reading, day)
  claim a.could_be_alive(day) == b.could_be_alive(day)

  // Both lists have the same captures, in order of date, so they're the same list.
  captures_are_in_order(a)
  captures_are_in_order(b)
  same_members_sorted(a.captures, b.captures, (x, y) => x.date < y.date)
}

// ## How it's stored

pub Bird is store.Row {
  version = 2
  fn upgrade(take old: BirdV1) -> Bird {
    claim result.died_on == old.died_on and result.died_from_capture == old.died_from_capture
    claim every capture: Capture {
      result.captures.has(capture)
        == (old.caught_on.has(capture.date)
          and capture.bands == old.bands
          and capture.released_with == old.bands)
    }

    var days = old.caught_on.sorted()
    days.dedup()
    Bird {
      captures: days.map(date => Capture { date, bands: old.bands, released_with: old.bands }),
      died_on: old.died_on,
      died_from_capture: old.died_from_capture,
    }
  }
}

// A bird as it was stored when its bands couldn't change.
type BirdV1 {
  bands: Bands,
  caught_on: List<Date>,  // in the order that they were posted
  died_on: Date? = none,
  died_from_capture: Bool = false,
}
  claim if @died_on is some(death) {
    every day in @caught_on { day <= death }
  }

  claim if @died_from_capture { @died_on is not none }

pub BirdV1 is store.Row
