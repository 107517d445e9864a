// Combinations of colored leg bands, and what an observer makes out of one.
import json { Json }

// `bare` is a place on the leg that has no band.
pub type Band =
  | black
  | blue
  | brown
  | gray
  | green
  | orange
  | pink
  | purple
  | red
  | white
  | yellow
  | metal
  | bare

pub Band is Json

// The places are upper left, lower left, upper right and lower right.
pub type Bands = [Band; 4]

// The same places, with none for each that couldn't be read.
pub type Reading = [Band?; 4]

// Returns whether a bird that wears `bands` could have given this reading.
pub fn fits(reading: Reading, bands: Bands) -> Bool {
  claim result == every place in 0..4 { reading[place] is none or reading[place] == bands[place] }

  for place, seen in reading {
    if seen is some(band) and band != bands[place] { return false }
  }

  true
}

pub fn read_fully(bands: Bands) -> Reading { [bands[0], bands[1], bands[2], bands[3]] }

// The 16 readings that a bird could give, as each of its places is read or not.
pub fn possible_readings(bands: Bands) -> List<Reading> {
  claim every reading: Reading { result.has(reading) == fits(reading, bands) }

  [a, b, c, d] = bands
  with_left_leg(a, b, c, d)
    + with_left_leg(a, none, c, d)
    + with_left_leg(none, b, c, d)
    + with_left_leg(none, none, c, d)
}

fn with_left_leg(a: Band?, b: Band?, c: Band, d: Band) -> List<Reading> {
  [[a, b, c, d], [a, b, c, none], [a, b, none, d], [a, b, none, none]]
}

// A reading that shows no band at all may be of an unbanded bird, so it can't identify anyone.
pub fn shows_a_band(reading: Reading) -> Bool {
  reading.any(seen => seen is some(band) and band is not :bare)
}

test "a reading fits when every band that was read is in its place" {
  worn: Bands = [:red, :blue, :metal, :bare]
  expect fits(read_fully(worn), worn)
  expect fits([:red, none, :metal, none], worn)
  expect not fits([:blue, :red, :metal, :bare], worn)
  expect not fits([:red, :bare, :metal, :bare], worn)
}

expect shows_a_band([none, none, :metal, :bare])
expect not shows_a_band([none, none, :bare, :bare])
