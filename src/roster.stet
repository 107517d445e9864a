// Works out which bird a sighting is of.
import time { Date }
import ./bands { Reading }
import ./birds { Bird }

pub data Sighting { date: Date, bands: Reading }

// A credited bird is named by its position in the roster.
pub type Resolution = credited(Size) | ambiguous | unmatched

// The birds that sightings are resolved against. It lists them by reading, so that a study's every
// sighting needn't be compared with its every bird.
pub type Roster { pub readonly birds: List<Bird>, by_reading: Map<Reading, List<Size>> }
  claim indexes(@by_reading, @birds, @birds.size)
  claim lists_in_order(@by_reading)

spec fn is_listed(by_reading: Map<Reading, List<Size>>, reading: Reading, at: Size) -> Bool {
  by_reading.get(reading) is some(listed) and listed.has(at)
}

// Each reading lists just those of the first `count` birds that it has ever fitted.
spec fn indexes(by_reading: Map<Reading, List<Size>>, birds: [Bird], count: Int) -> Bool {
  every reading: Reading, at: Size {
    is_listed(by_reading, reading, at)
      == (at < count and at < birds.size and birds[at].ever_fits(reading))
  }
}

// So no reading lists a bird twice, however many of its combinations it fits.
spec fn lists_in_order(by_reading: Map<Reading, List<Size>>) -> Bool {
  every reading: Reading {
    if by_reading.get(reading) is some(listed) { is_rising(listed) }
  }
}

pub spec fn is_rising(positions: [Size]) -> Bool {
  every later in 0..positions.size {
    every earlier in 0..later { positions[earlier] < positions[later] }
  }
}

pub fn Roster.new(take birds: List<Bird>) -> Roster {
  claim result.birds == birds

  var by_reading = Map<Reading, List<Size>>()
  for at, bird in birds { list_under(edit by_reading, bird.readings(), at) }

  Roster { birds, by_reading }
}

fn list_under(edit by_reading: Map<Reading, List<Size>>, readings: [Reading], added: Size) {
  proved require lists_in_order(by_reading)
  proved require every reading: Reading, at: Size {
    if is_listed(by_reading, reading, at) { at <= added }
  }

  claim lists_in_order(by_reading)
  claim every reading: Reading, at: Size {
    is_listed(by_reading, reading, at)
      == (is_listed(old by_reading, reading, at) or (at == added and readings.has(reading)))
  }

  for reading in readings {
    edit listed = by_reading.get_or_insert(reading, [])
    if listed.last() != added { listed.push(added) }
  }
}

// The sighting could be of this bird.
pub spec fn could_be(bird: Bird, sighting: Sighting) -> Bool {
  bird.fits_on(sighting.bands, sighting.date) and bird.could_be_alive(sighting.date)
}

// Claims say `could_be`, and this is the code that works it out.
pub fn is_candidate(bird: Bird, sighting: Sighting) -> Bool {
  claim result == could_be(bird, sighting)

  bird.could_be_alive(sighting.date) and bird.could_show(sighting.bands, sighting.date)
}

proof fn candidates_are_listed(roster: Roster, sighting: Sighting) {
  claim every at, bird in roster.birds {
    if could_be(bird, sighting) { is_listed(roster.by_reading, sighting.bands, at) }
  }

  prove every bird in roster.birds {
    if could_be(bird, sighting) { bird.ever_fits(sighting.bands) }
  }
}

// The sighting could be of the bird at this position, and of no other.
pub spec fn could_only_be(birds: [Bird], at: Int, sighting: Sighting) -> Bool {
  0 <= at < birds.size
    and every other in 0..birds.size { could_be(birds[other], sighting) == (other == at) }
}

pub fn Roster.resolve(self, sighting: Sighting) -> Resolution {
  claim every at: Size {
    (result == :credited(at)) == could_only_be(@birds, at, sighting)
  }

  claim (result is :unmatched) == every bird in @birds { not could_be(bird, sighting) }

  proof candidates_are_listed(self, sighting)
  fitting = @by_reading.get(sighting.bands) else return :unmatched
  first = fitting.first_where(at => is_candidate(@birds[at], sighting)) else return :unmatched
  has_rival = fitting.any(at => at != first and is_candidate(@birds[at], sighting))
  if has_rival { :ambiguous } else { :credited(first) }
}

// The positions of the birds that the sighting could be of.
pub fn Roster.candidates(self, sighting: Sighting) -> List<Size> {
  claim is_rising(result)
  claim every at: Size {
    result.has(at) == (at < @birds.size and could_be(@birds[at], sighting))
  }

  proof candidates_are_listed(self, sighting)
  fitting = @by_reading.get(sighting.bands) else return []
  fitting.filter(at => is_candidate(@birds[at], sighting))
}
