// A plain model of the service, for scenes/records_model.tests. It's written from the words of
// SPEC.md, NOTES.md and README.md, and calls none of the service's code. Each record is an entry of
// its own, dates are texts, and bands are words, as in "red ? metal bare".
import json { Json }

pub data Capture { bird: Text, date: Text, bands: Text, released_with: Text }
data Death { date: Text, from_capture: Bool }
pub data Sighting { id: Text, date: Text, bands: Text }
pub data Season is Json { name: Text, first_day: Text, last_day: Text }

fn Season.has(self, date: Str) -> Bool { @first_day <= date <= @last_day }

pub type Notebook {
  pub readonly seasons: List<Season> = [],
  captures: List<Capture> = [],
  deaths: Map<Text, Death> = Map(),
  pub sightings: List<Sighting> = [],
}

pub fn Notebook.new() -> Notebook { Notebook {} }

// ## Changes
// Each returns the HTTP status that it should get.

pub fn is_early(date: Str) -> Bool { date < "1900-01-01" }

pub fn Notebook.set_season(edit self, name: Str, first_day: Str, last_day: Str) -> Int {
  if is_early(first_day) or last_day < first_day { return 400 }
  others = @seasons.filter(other => other.name != name)
  if others.any(other => other.first_day <= last_day and first_day <= other.last_day) { return 409 }
  @seasons = (others + [Season { name, first_day, last_day }]).sorted_by(season => season.last_day)
  200
}

pub fn Notebook.remove_season(edit self, name: Str) -> Int {
  _ = @seasons.remove(@seasons.find_where(season => season.name == name) else return 404)
  204
}

fn follows_on(later: Capture, earlier: Capture) -> Bool {
  [later.bands, later.released_with].has(earlier.released_with)
}

pub fn Notebook.capture(edit self, new: Capture, bands_changed: Bool) -> Int {
  if is_early(new.date) { return 400 }
  others = @captures_of(new.bird)
  (before, after) =
    (others.filter(other => other.date < new.date), others.filter(other => other.date > new.date))
  is_linked = (before.last() is some(earlier) and follows_on(new, earlier))
    or (after.first() is some(later) and follows_on(later, new))
  if others.size > 0 and not others.has(new) and not is_linked and not bands_changed { return 409 }
  if others.any(other => other.date == new.date and other != new) { return 409 }
  if @deaths.get(new.bird) is some(death) and death.date < new.date { return 409 }
  @captures.push_unique(new)
  201
}

pub fn Notebook.withdraw_capture(edit self, bird: Str, date: Str) -> Int {
  at = @captures.find_where(capture => capture.bird == bird and capture.date == date)
  _ = @captures.remove(at else return 404)
  204
}

pub fn Notebook.report_death(edit self, bird: Str, date: Str, from_capture: Bool) -> Int {
  if is_early(date) { return 400 }
  if not @bird_ids().has(bird) { return 404 }
  if @days_caught(bird).any(day => day > date) { return 409 }
  @deaths[bird] = Death { date, from_capture }
  200
}

pub fn Notebook.withdraw_death(edit self, bird: Str) -> Int {
  if not @bird_ids().has(bird) { return 404 }
  _ = @deaths.swap_remove(bird)
  204
}

// ## What the records add up to

pub fn Notebook.bird_ids(self) -> List<Text> {
  Set.of(@captures.map(capture => capture.bird) + @deaths.keys()).keys().sorted()
}

fn Notebook.captures_of(self, bird: Str) -> List<Capture> {
  @captures.filter(capture => capture.bird == bird).sorted_by(capture => capture.date)
}

pub fn Notebook.days_caught(self, bird: Str) -> List<Text> {
  @captures_of(bird).map(capture => capture.date)
}

fn places(bands: Str) -> List<Text> { bands.words().map(word => "{word}") }

pub data ShownCapture { date: Text, bands: List<Text>, released_with: List<Text> }

pub data Bird is Json {
  id: Text,
  bands: List<Text>?,
  caught_on: List<Text>,
  captures: List<ShownCapture>,
  died_on: Text?,
  died_from_capture: Bool,
}

fn Notebook.bird(self, id: Str) -> Bird {
  captures = @captures_of(id).map(capture => ShownCapture {
    date: capture.date,
    bands: places(capture.bands),
    released_with: places(capture.released_with),
  })

  Bird {
    id,
    bands: captures.last()?.released_with,
    caught_on: @days_caught(id),
    captures,
    died_on: @deaths.get(id)?.date,
    died_from_capture: @deaths.get(id)?.from_capture == true,
  }
}

pub fn Notebook.birds(self) -> List<Bird> { @bird_ids().map(id => @bird(id)) }

pub data Captured is Json { bird: Bird, same_bands_as: List<Text> }

pub fn Notebook.captured(self, new: Capture) -> Captured {
  same_bands_as = @bird_ids().filter(
    id => id != new.bird
      and @captures_of(id)
        .any(other => other.bands == new.released_with or other.released_with == new.released_with)
  )

  Captured { bird: @bird(new.bird), same_bands_as }
}

fn year_of(date: Str) -> Int { date[..4].to_int() else panic("that isn't a date") }

fn Notebook.could_wear(self, bird: Str, date: Str) -> List<Text> {
  captures = @captures_of(bird)
  for at, capture in captures {
    if capture.date == date { return [capture.bands, capture.released_with] }
    if capture.date > date { continue }
    next = captures.get(at + 1) else return [capture.released_with]
    if date < next.date { return [capture.released_with, next.bands] }
  }

  []
}

fn is_reading_of(reading: Str, bands: Str) -> Bool {
  for place, band in places(reading) {
    if band != "?" and band != places(bands)[place] { return false }
  }

  true
}

fn Notebook.could_be(self, bird: Str, sighting: Sighting) -> Bool {
  worn = @could_wear(bird, sighting.date)
  if not worn.any(bands => is_reading_of(sighting.bands, bands)) { return false }
  if @deaths.get(bird) is some(death) and death.date < sighting.date { return false }
  days = @days_caught(bird)
  days[0] <= sighting.date and year_of(sighting.date) <= year_of(days[days.size - 1]) + 20
}

pub data Resolved is Json {
  id: Text,
  date: Text,
  status: Text,
  bird: Text?,
  candidates: List<Text>,
}

pub fn Notebook.resolve(self, sighting: Sighting) -> Resolved {
  candidates = @bird_ids().filter(bird => @could_be(bird, sighting))
  status = ["unmatched", "credited", "ambiguous"][min(candidates.size, 2)]
  bird: Text? = if candidates.size == 1 { candidates[0] } else { none }
  Resolved { id: sighting.id, date: sighting.date, status, bird, candidates }
}

fn Notebook.was_caught(self, bird: Str, season: Season) -> Bool {
  @days_caught(bird).any(day => season.has(day))
}

fn Notebook.was_seen(self, bird: Str, season: Season) -> Bool {
  @was_caught(bird, season)
    or @sightings.any(sighting => season.has(sighting.date) and @resolve(sighting).bird == bird)
}

pub data History is Json { id: Text, history: Text }

pub fn Notebook.histories(self) -> List<History> {
  @bird_ids().map(id => {
    digits = @seasons.map(season => if @was_seen(id, season) { "1" } else { "0" })
    History { id, history: digits.join("") }
  })
}

pub data Counts {
  seen: Int = 0,
  resighted: Int = 0,
  released: Int = 0,
  seen_again: Int = 0,
  missed: Int = 0,
  caught: Int = 0,
  recaught: Int = 0,
}

fn Notebook.counts(self, at: Size) -> Counts {
  var counts = Counts {}
  for row in @histories() {
    (before, after) = (row.history[..at].has('1'), row.history[at + 1..].has('1'))
    if row.history[at] == '0' {
      if before and after { counts.missed += 1 }
      continue
    }

    counts.seen += 1
    if before { counts.resighted += 1 }
    if after { counts.seen_again += 1 }
    if not (@deaths.get(row.id) is some(death)
        and death.from_capture
        and @seasons[at].has(death.date)) {
      counts.released += 1
    }

    if @was_caught(row.id, @seasons[at]) {
      counts.caught += 1
      if before { counts.recaught += 1 }
    }
  }

  counts
}

fn Counts.banded_alive(self) -> F64 {
  F64(@resighted) + F64(@released * @missed) / F64(@seen_again)
}

fn Counts.variance(self, population: F64) -> F64 {
  banded = @banded_alive()
  bracket = (banded - F64(@resighted) + F64(@released)) / banded * (
    1.0 / F64(@seen_again) - 1.0 / F64(@released)
  ) + (1.0 / F64(@recaught) - 1.0 / F64(@caught))
  population * (population - F64(@caught)) * bracket
}

// A half rounds up, even if the floats left it a hair short.
fn nearest(number: F64) -> Int {
  (number + 1e-9).round().to_int() else panic("it isn't finite")
}

pub type Survival = Decimal(3)

pub data Estimate is Json {
  season: Text,
  status: Text,
  counts: Counts,
  population: Int? = none,
  population_low: Int? = none,
  population_high: Int? = none,
  population_from_all_records: Int? = none,
  survival_from_previous: Survival? = none,
}

// The records that each query's estimates are made from.
pub fn Notebook.by_query(self) -> List<(Text, Notebook)> {
  [("", self), ("?records=captures", Notebook { ..self, sightings: [] })]
}

pub fn Notebook.estimate(self, at: Size, minimum: Int) -> Estimate {
  counts = @counts(at)
  var found = Estimate { season: @seasons[at].name, status: "too_few_resightings", counts }
  if min(counts.resighted, counts.seen_again) < minimum { return found }

  banded = counts.banded_alive()
  found.status = "partly_estimated"
  found.population_from_all_records = nearest(F64(counts.seen) * banded / F64(counts.resighted))
  if counts.recaught >= minimum {
    scaled_up = nearest(F64(counts.caught) * banded / F64(counts.recaught))
    population = max(scaled_up, counts.seen + counts.missed)
    margin = nearest(1.96 * counts.variance(F64(population)).sqrt())
    found.population = population
    found.population_low = max(population - margin, counts.seen + counts.missed)
    found.population_high = population + margin
  }

  previous = @counts(at - 1)
  if previous.seen_again < minimum { return found }
  at_risk = previous.banded_alive() - F64(previous.resighted) + F64(previous.released)
  if found.population is not none { found.status = "estimated" }
  found.survival_from_previous = Survival.units(nearest(1_000.0 * banded / at_risk))
  found
}
