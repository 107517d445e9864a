// Most of these tests break a rule in `State.rules` on purpose. The routes never do, so nothing
// else would notice if a rule were weakened or removed.
import tasks
import ./access { Role }
import ./bands { Band, Bands, fits, read_fully }
import ./samples { caught, day, wet_season }

fn report_by(observer_id: Str) -> Report {
  sighting = Sighting { date: day("2020-02-01"), bands: [:red, :red, :red, none] }
  Report { observer_id, sighting }
}

const worn: Bands = [:red, :blue, :metal, :green]

// A bird that was caught in each of these years.
fn bird_of(years: [Int], died_in: Int? = none, bands: Bands = worn) -> Bird {
  var bird = Bird(caught("{years[0]}-02-01", bands))
  for year in years {
    bird.add_capture(caught("{year}-02-01", bands)) catch _ { panic("it's alive") }
  }

  if died_in is some(year) {
    bird.set_death(day("{year}-06-01")) catch _ { panic("that's too early") }
  }

  bird
}

// Returns whether the rules let Rosemary make this edit, if she has that role.
fn is_allowed(role: Role, make_edit: fn(edit State)) -> Bool {
  var before = State {}
  before.seasons.put("2020", wet_season(2020))
  before.birds.put("A1", Bird(caught("2020-02-01", [:red, :red, :red, :red])))
  before.birds.put("B1", bird_of([2020, 2021, 2022], died_in: 2023))
  for name in ["rosemary", "olga"] { before.sightings.put("by {name}", report_by(name)) }
  var after = copy before, tx = saved_state.fake_tx("rosemary", Moment.epoch(), role.rank)
  make_edit(edit after)
  saved_state.run_rules(before, after, edit tx)
  tx.broken_rule is none
}

test "no day is in two seasons" {
  expect is_allowed(:coordinator, state => state.seasons.put("2021", wet_season(2021)))
  expect not is_allowed(:coordinator, state => state.seasons.put("2021", wet_season(2020)))
}

test "only a coordinator changes the seasons" {
  expect not is_allowed(:bander, state => state.seasons.put("2021", wet_season(2021)))
  expect not is_allowed(:bander, state => state.seasons.remove("2020"))
}

test "only a bander changes a bird" {
  expect is_allowed(:bander, state => state.birds.remove("A1"))
  expect not is_allowed(:observer, state => state.birds.remove("A1"))
}

test "a sighting is posted by an observer, in their own name" {
  expect is_allowed(:observer, state => state.sightings.put("new", report_by("rosemary")))
  expect not is_allowed(:visitor, state => state.sightings.put("new", report_by("rosemary")))
  expect not is_allowed(:coordinator, state => state.sightings.put("new", report_by("olga")))
}

test "only its observer or a coordinator withdraws a sighting" {
  expect is_allowed(:observer, state => state.sightings.remove("by rosemary"))
  expect is_allowed(:coordinator, state => state.sightings.remove("by olga"))
  expect not is_allowed(:bander, state => state.sightings.remove("by olga"))
}

test "a bird's record never takes another with it" {
  cases: List<(Bird, Bool)> = [
    (bird_of([2020, 2021], died_in: 2023), true),
    (bird_of([2020, 2021, 2022]), true),
    (bird_of([2020, 2021, 2022], died_in: 2024), true),
    (bird_of([2020], died_in: 2023), false),
    (bird_of([2020, 2021]), false),
    (bird_of([2020, 2021], died_in: 2024), false),
    (bird_of([2020, 2021, 2022], died_in: 2023, bands: [:pink; 4]), false),
  ]
  for (bird, expected) in cases {
    expect is_allowed(:bander, state => state.birds.put("B1", bird)) == expected
  }

  expect not is_allowed(:bander, state => state.birds.remove("B1"))
}

test "a death's mark isn't changed along with another record" {
  for (years, expected) in [([2020, 2021, 2022], true), ([2020, 2021, 2021], false)] {
    var bird = bird_of(years)
    bird.set_death(day("2023-06-01"), from_capture: true)
    expect is_allowed(:bander, state => state.birds.put("B1", bird)) == expected
  }
}

test "the bands that a bird was released with are part of their capture" {
  for (changed, expected) in [([2020, 2020], true), ([2020, 2021], false)] {
    var bird = bird_of([2020, 2021, 2022], died_in: 2023)
    for year in changed {
      _ = bird.remove_capture(day("{year}-02-01"))
      bird.add_capture(
        Capture { ..caught("{year}-02-01", worn), released_with: [:pink; 4] },
        bands_changed: true,
      )
    }

    expect is_allowed(:bander, state => state.birds.put("B1", bird)) == expected
  }
}

// Other writers wait while the rules run.
test "the rules are quick for a bird that has been caught every day for 40 years" {
  var bird = bird_of([1980]), before = State {}
  for days in 0..14_600 {
    date = day("1980-02-01").plus_days(days) else panic("that's a date")
    bird.add_capture(Capture { date, bands: worn, released_with: worn })
  }

  before.birds.put("A1", bird)
  expect bird.remove_capture(day("2000-01-01"))
  var after = copy before
  after.birds.put("A1", bird)
  expect tasks.isolated(limits: tasks.Limits { cpu: :total(100ms) }, () => {
    var tx = saved_state.fake_tx("ben", Moment.epoch(), Role.bander.rank)
    saved_state.run_rules(before, after, edit tx)
    tx.broken_rule is none
  })
}

test "nothing new is dated before 1900" {
  year = each(1899, 1900)
  sighting = Sighting { date: day("{year}-02-01"), bands: [:red; 4] }
  expect is_allowed(:coordinator, state => match each(0..4) {
    0 => state.seasons.put("new", wet_season(year))
    1 => state.birds.put("B1", bird_of([year, 2020, 2021, 2022], died_in: 2023))
    2 => state.sightings.put("new", Report { observer_id: "rosemary", sighting })
    else => {
      var bird = bird_of([year], died_in: year)
      _ = bird.remove_capture(sighting.date)
      state.birds.put("C1", bird)
    }
  }) == (year == 1900)
}

test "a sighting is never edited or overwritten" {
  expect not is_allowed(
    :coordinator,
    state => state.sightings.put("by olga", report_by("rosemary")),
  )
}

test "a change to one table leaves the others alone" {
  expect not is_allowed(:coordinator, state => {
    state.sightings.remove("by olga")
    if each(true, false) { state.seasons.remove("2020") } else { state.birds.remove("A1") }
  })
}

// The proofs show that the index misses no bird. These two show that it adds none.
test "the index finds just the birds that a scan does, each once" (
  posted: List<([Bool; 3], (Bands, Bands)?)>,
  unread: [Bool; 4],
) {
  var state = State {}
  for (id, combinations) in posted {
    key = id.map(bit => if bit { "1" } else { "0" }).join("")
    if combinations is some((bands, released_with)) {
      state.birds.put(key, Bird(Capture { date: day("2020-02-01"), bands, released_with }))
    } else {
      state.birds.remove(key)
    }
  }

  for (bands, released_with) in posted.filter_map(((_, combinations)) => combinations) {
    for named in [bands, released_with] {
      var reading = read_fully(named)
      for place in 0..4 {
        if unread[place] { reading[place] = none }
      }

      fitting = state.birds.all().to_list().filter(((_, bird)) => {
        fits(reading, bird.captures[0].bands) or fits(reading, bird.captures[0].released_with)
      })

      expect state.birds_fitting(reading).ids == fitting.map(((id, _)) => id)
    }
  }
}

test "no two readings share an index key" {
  places: List<Band?> = Band.all.map(band => some(band)) + [none]
  legs = places.flat_map(upper => places.map(lower => (upper, lower)))
  keys = legs.flat_map(left => legs.map(right => index_key([left.0, left.1, right.0, right.1])))
  expect Set.of(keys).size == places.size.pow(4)
}
