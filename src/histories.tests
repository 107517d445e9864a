import ./bands { Band }
import ./samples { caught, day, wet_season }

// The birds of these tests differ only in their last band.
fn banded(last: Band, date: Str) -> Bird { Bird(caught(date, [:red, :blue, :metal, last])) }

fn sighting_of(last: Band?, date: Str) -> Sighting {
  Sighting { date: day(date), bands: [:red, :blue, :metal, last] }
}

// The seasons are January to April of 2020, 2021 and 2022.
fn histories_of(birds: List<Bird>, sightings: [Sighting]) -> List<History> {
  build([2020, 2021, 2022].map(wet_season), Roster(birds), sightings)
}

fn digits_of(birds: List<Bird>, sightings: [Sighting]) -> List<Text> {
  histories_of(birds, sightings).map(history => history.digits(3))
}

test "a bird is in a season once, however often it's seen" {
  dates = ["2022-04-30", "2020-02-01", "2022-01-01", "2022-01-01"]
  sightings = dates.map(date => sighting_of(:green, date))
  expect histories_of([banded(:green, "2020-02-01")], sightings)
    == [History { seen_in: [0, 2], caught_in: [0] }]
}

test "an ambiguous sighting is in no history, even if one candidate was seen that day" {
  birds: List<Bird> = [banded(:green, "2020-02-01"), banded(:white, "2020-02-01")]
  partial = sighting_of(none, "2021-02-01")
  expect digits_of(birds, [partial]) == ["100", "100"]
  expect digits_of(birds, [partial, sighting_of(:green, "2021-02-01")]) == ["110", "100"]
}

test "a record between seasons counts in none, but its bird is still a candidate" {
  birds: List<Bird> = [banded(:green, "2020-02-01"), banded(:white, "2020-05-01")]
  sightings = [sighting_of(:green, "2021-05-01"), sighting_of(none, "2022-02-01")]
  expect digits_of(birds, sightings) == ["100", "000"]
}

test "dying isn't being seen, and only a death from capture is in the history" {
  var bird = banded(:green, "2020-02-01")
  bird.set_death(day("2021-02-01"))
  expect histories_of([bird], []) == [History { seen_in: [0], caught_in: [0] }]

  bird.set_death(day("2021-02-01"), from_capture: true)
  expect histories_of([bird], [])
    == [History { seen_in: [0], caught_in: [0], died_from_capture_in: 1 }]
}
