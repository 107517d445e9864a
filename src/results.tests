// These tests go all the way from stored records to each season's result.
import random
import time { Date }
import ./bands { Band, Bands, Reading, read_fully }
import ./birds { Bird, Capture }
import ./roster { Sighting }
import ./samples { day, wet_season }
import ./state { Report, State }

fn State.add_capture(edit self, id: Str, bands: Bands, date: Date, released_with: Bands? = none) {
  capture = Capture { date, bands, released_with: released_with else bands }
  var bird = @birds.get(id) else Bird(capture)
  bird.add_capture(capture)
  @birds.put(id, bird)
}

fn State.add_sighting(edit self, bands: Reading, date: Date) {
  report = Report { observer_id: "olga", sighting: Sighting { date, bands } }
  @sightings.insert(@sightings.size().zero_pad(9), report)
}

// The seasons begin in 2020, and their names sort against their dates.
fn with_seasons(season_count: Int) -> State {
  var state = State {}
  for at in 0..season_count { state.seasons.put("{99 - at}", wet_season(2020 + at)) }

  state
}

// A small world. Time is in half years, of which the even ones are in a season. Each bird has red
// or blue in its first two places, and birds 0 and 4 wear the same.
type HalfYear = Int where 0 <= it < 8
type BirdNumber = Int where 0 <= it < 5
type Event = caught(BirdNumber, HalfYear) | sighted(Bool?, Bool?, HalfYear)

fn date_of(time: HalfYear) -> Date { day("{2020 + time / 2}-0{2 + time % 2 * 6}-01") }

fn color(is_red: Bool) -> Band {
  if is_red { :red } else { :blue }
}

fn reds_of(bird: BirdNumber) -> (Bool, Bool) { (bird % 2 == 0, bird / 2 % 2 == 0) }

fn record(events: [Event], deaths: [HalfYear?], marks: [Bool]) -> State {
  var state = with_seasons(4)
  for event in events {
    match event {
      :caught(bird, time) => {
        (upper, lower) = reds_of(bird)
        state.add_capture("{bird}", [color(upper), color(lower), :metal, :bare], date_of(time))
      }
      :sighted(upper, lower, time) =>
        state.add_sighting([upper.map(color), lower.map(color), :metal, :bare], date_of(time))
    }
  }

  for id, death in deaths {
    if death is some(time) {
      _ = state.birds.update("{id}", bird => bird.set_death(date_of(time), marks[id]))
    }
  }

  state
}

// The model is written from the spec's words, and calls none of the service's code.
fn model_was_seen(events: [Event], deaths: [HalfYear?], bird: BirdNumber, season: Int) -> Bool {
  everyone: List<BirdNumber> = [0, 1, 2, 3, 4]
  events.any(event => match event {
    :caught(who, time) => who == bird and time == 2 * season
    :sighted(upper, lower, time) => time == 2 * season
      and [bird] == everyone.filter(other => {
        is_banded =
          events.any(earlier => earlier is :caught(who, when) and who == other and when <= time)
        is_dead = deaths[other] is some(death) and death < time
        differs = upper == (not reds_of(other).0) or lower == (not reds_of(other).1)
        is_banded and not is_dead and not differs
      })
  })
}

fn model_counts(events: [Event], deaths: [HalfYear?], marks: [Bool], season: Size) -> Counts {
  var seen = 0, resighted = 0, released = 0, seen_again = 0, missed = 0, caught = 0, recaught = 0
  for bird in 0..5 {
    row = List.filled_by(4, at => model_was_seen(events, deaths, bird, at))
    (before, now, after) = (row[..season].has(true), row[season], row[season + 1..].has(true))
    if now { seen += 1 }
    if now and before { resighted += 1 }
    if now and not (marks[bird] and deaths[bird] == 2 * season) { released += 1 }
    if now and after { seen_again += 1 }
    if before and not now and after { missed += 1 }
    if events.has(:caught(bird, 2 * season)) {
      caught += 1
      if before { recaught += 1 }
    }
  }

  Counts { seen, resighted, released, seen_again, missed, caught, recaught }
}

test "the counts agree with a plain model, whatever the records' order or repeats" (
  events: List<Event>,
  reported: [HalfYear?; 5],
  marks: [Bool; 5],
) {
  // The service refuses a death that comes before a capture.
  deaths = List.filled_by(5, bird => {
    death = try reported[bird]
    if events.any(event => event is :caught(who, time) and who == bird and time > death) {
      none
    } else {
      some(death)
    }
  })

  expected = List.filled_by(4, season => model_counts(events, deaths, marks, season))
  for posted in [events, events.reversed(), events + events] {
    expect season_results(record(posted, deaths, marks), 1).map(found => found.counts) == expected
  }
}

// A different combination for each number.
fn combination(number: Size) -> Bands {
  colors = Band.all.filter(band => band is not :bare)
  var bands: Bands = [:bare; 4]
  for place in 0..4 {
    bands[place] = colors[number / colors.size.pow(place) % colors.size]
  }

  bands
}

// Eight seasons on an island that always has 2,000 finches, of which 70% survive each year. Each
// season, any bird may be caught, and any banded bird may be sighted, a fifth of the time partly.
// Between seasons, a banded bird may lose a band, which is replaced when it's next caught.
// The odd-numbered birds live far from camp, and have their own chance of being sighted.
fn island(
  seed: u64,
  percent_caught: Int,
  percent_sighted: Int,
  percent_sighted_far: Int,
  percent_losing: Int,
) -> State {
  var state = with_seasons(8), rng = random.new(seed), remaining = Map<Int, Bands>()
  var living = List.filled_by(2_000, number => number), hatched = 2_000
  for year in 2020..2028 {
    for edit number in living {
      var bands = remaining.swap_remove(number) else combination(number)
      if rng.below(100) < percent_caught {
        state.add_capture(
          "{number}",
          bands,
          day("{year}-02-01"),
          released_with: combination(number),
        )
        bands = combination(number)
      }

      chance = if number % 2 == 0 { percent_sighted } else { percent_sighted_far }
      if state.birds.has("{number}") and rng.below(100) < chance {
        var reading = read_fully(bands)
        if rng.below(5) == 0 { reading[rng.below(4)] = none }
        state.add_sighting(reading, day("{year}-03-01"))
      }

      if percent_losing > 0 and state.birds.has("{number}") and rng.below(100) < percent_losing {
        bands[rng.below(4)] = :bare
      }

      remaining[number] = bands
      if rng.below(100) >= 70 {
        number = hatched
        hatched += 1
      }
    }
  }

  state
}

// One island's mean population has a standard error of about 3%, so this pools ten, for about 1%.
fn pooled_results(
  percent_caught: Int,
  percent_sighted: Int,
  percent_sighted_far: Int? = none,
  percent_losing: Int = 0,
  records: Records = :all,
) -> List<SeasonResult> {
  var pooled = List<SeasonResult>()
  for seed in 0..10 {
    far = percent_sighted_far else percent_sighted
    state = island(u64(seed), percent_caught, percent_sighted, far, percent_losing)
    pooled += results_from(records, state, 10)
  }

  pooled
}

fn mean(values: [Int]) -> Int { values.sum() / values.size }

// Of 60 ranges at 95%, 57 should hold the truth, and fewer than 53 would once in 100 times.
fn ranges_with_truth(results: [SeasonResult]) -> Int {
  results.count(
    found => found.population_low is some(low)
      and found.population_high is some(high)
      and low <= 2_000 <= high
  )
}

test "the estimates find a simulated island's truth, though most of its birds are missed" {
  results = pooled_results(percent_caught: 30, percent_sighted: 0)
  expect results.count(found => found.status is :estimated) == 60
  expect results.all(found => found.counts.seen < 700)
  expect 1_940 <= mean(results.filter_map(found => found.population)) <= 2_060
  expect results.all(found => found.population_from_all_records == found.population)
  expect ranges_with_truth(results) >= 53
  expect 680 <= mean(results.filter_map(found => found.survival_from_previous?.units)) <= 720
}

test "sightings that reach all banded birds alike bias only the population from all records" {
  results = pooled_results(percent_caught: 20, percent_sighted: 60)
  expect mean(results.filter_map(found => found.population_from_all_records)) < 1_100
  expect ranges_with_truth(results) >= 53
  expect 1_940 <= mean(results.filter_map(found => found.population)) <= 2_060
  expect 680 <= mean(results.filter_map(found => found.survival_from_previous?.units)) <= 720
}

test "when birds near camp are sighted more often, only captures alone find the truth" {
  pulled = pooled_results(percent_caught: 30, percent_sighted: 90, percent_sighted_far: 10)
  expect mean(pulled.filter_map(found => found.population)) < 1_900
  expect ranges_with_truth(pulled) < 53

  results = pooled_results(
    percent_caught: 30,
    percent_sighted: 90,
    percent_sighted_far: 10,
    records: :captures,
  )
  expect ranges_with_truth(results) >= 53
  expect 1_940 <= mean(results.filter_map(found => found.population)) <= 2_060
  expect 680 <= mean(results.filter_map(found => found.survival_from_previous?.units)) <= 720
}

// With sightings it's about 2% low, since a loss goes unnoticed until the bird is caught again.
test "survival stays near the truth when 5% of banded birds lose a band each year" {
  results = pooled_results(percent_caught: 30, percent_sighted: each(0, 60), percent_losing: 5)
  expect 680 <= mean(results.filter_map(found => found.survival_from_previous?.units)) <= 720
}

test "after a season with no fieldwork, the next has a population and says why it has no survival" {
  var state = with_seasons(4)
  for year in [2020, 2022, 2023] { state.add_capture("A1", combination(0), day("{year}-02-01")) }

  results = season_results(state, 1)
  expect results[1].status is :too_few_resightings and results[1].counts.missed == 1
  expect results[2] is SeasonResult {
    status: :partly_estimated,
    population: some(1),
    survival_from_previous: none,
    reason: some(_),
    ..,
  }

  expect results[3].reason == "too few of this season's birds were seen again (the minimum is 1)"
}

test "a season with too few recaptures says why it has no population" {
  var state = with_seasons(4)
  state.add_capture("A1", combination(0), day("2020-02-01"))
  for year in [2022, 2023] {
    state.add_sighting(read_fully(combination(0)), day("{year}-02-01"))
  }

  no_survival = "too few of the previous season's birds were seen again (the minimum is 1)"
  no_recaptures = "too few of the birds caught this season were seen earlier (the minimum is 1)"
  expect season_results(state, 1)[2].reason == "{no_survival}; {no_recaptures}"

  state.add_sighting(read_fully(combination(0)), day("2021-02-01"))
  found = season_results(state, 1)[2]
  expect found.status is :partly_estimated and found.population is none
  expect found.reason == no_recaptures
}
