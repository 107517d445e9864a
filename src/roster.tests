import ./samples { caught, day }

// Birds 0 and 1 differ only in their last band, and were both alive from 2021-02-01 to 2022-06-01.
fn resolve(date: Str, bands: Reading) -> Resolution {
  var elder = Bird(caught("2020-02-01", [:red, :blue, :metal, :green]))
  elder.set_death(day("2022-06-01"))
  younger = Bird(caught("2021-02-01", [:red, :blue, :metal, :white]))
  Roster([elder, younger]).resolve(Sighting { date: day(date), bands })
}

test "a sighting that fits one bird is credited to it" {
  expect resolve("2021-03-01", [:red, :blue, :metal, :green]) == :credited(0)
  expect resolve("2021-03-01", [none, none, none, :white]) == :credited(1)
}

test "a partial sighting is ambiguous just while both birds could be alive" {
  partial: Reading = [:red, :blue, :metal, none]
  expect resolve("2020-01-31", partial) == :unmatched
  expect resolve("2021-01-31", partial) == :credited(0)
  expect resolve("2021-02-01", partial) == :ambiguous
  expect resolve("2022-06-01", partial) == :ambiguous
  expect resolve("2022-06-02", partial) == :credited(1)
  expect resolve("2042-01-01", partial) == :unmatched
}

test "a misread band, or a dead bird's combination, matches no bird" {
  expect resolve("2021-03-01", [:red, :blue, :metal, :pink]) == :unmatched
  expect resolve("2023-03-01", [:red, :blue, :metal, :green]) == :unmatched
}

test "even a full reading is ambiguous if two birds wear it" {
  twin = Bird(caught("2020-02-01", [:red, :red, :red, :red]))
  sighting = Sighting { date: day("2020-02-01"), bands: [:red, :red, :red, :red] }
  expect Roster([twin, twin]).resolve(sighting) == :ambiguous
  expect Roster([]).resolve(sighting) == :unmatched
}
