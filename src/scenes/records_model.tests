// Posts and withdraws drawn records. After each step, the server has to agree with the plain model
// in src/notebook.tests.
import json
import server/scenarios { TestClient, kill, start }
import ../notebook { Notebook }
import ./helpers { capture, listed, log_in, report_death, set_season, sight, with_settings }

with scenarios

// Seasons begin and end on the same days that records have, and most of those are a day apart. The
// 20-year limit falls between 2020 and 2021 for a capture in 2000, and a year later for one in
// 2001. The last is too early for any record.
const dates: List<Text> = [
  "2000-12-31", "2001-01-01", "2001-04-30", "2001-05-01", "2001-12-31", "2002-01-01",
  "2020-12-31", "2021-01-01", "2021-12-31", "2022-01-01", "2022-01-02", "1899-12-31",
]

type DayNumber = Int where 0 <= it < 12

// D and E wear the same combination.
table Finch | id: Str | bands: Str {
  a         | "A"     | "red red metal bare"
  b         | "B"     | "red blue metal bare"
  c         | "C"     | "blue blue metal bare"
  d         | "D"     | "red red pink metal"
  e         | "E"     | "red red pink metal"
}

type SeasonName = wet | dry | cool | hot

// A withdrawal's number picks one of the records that there are.
type Action =
  | capture(Finch, DayNumber)
  | capture_as_lookalike(Finch, Finch, DayNumber)
  | change_bands(Finch, caught_as: Finch, released_as: Finch?, DayNumber, bands_changed: Bool?)
  | withdraw_capture(Finch, u8)
  | report_death(Finch, DayNumber, from_capture: Bool?)
  | withdraw_death(Finch)
  | sight(Finch, unread: [Bool; 4], DayNumber)
  | withdraw_sighting(u8)
  | set_season(SeasonName, DayNumber, DayNumber)
  | remove_season(SeasonName)
  | crash

type Actions = List<Action> where it.size <= 24

fn act(client: TestClient, edit model: Notebook, action: Action) {
  match action {
    :capture(finch, day) => act(client, edit model, :capture_as_lookalike(finch, finch, day))
    :capture_as_lookalike(finch, other, day) =>
      act(client, edit model, :change_bands(finch, other, none, day, none))
    :change_bands(finch, caught_as, released_as, day, bands_changed) => {
      (bird, date, bands) = (finch.id, dates[day], caught_as.bands)
      reply = capture(client, bird, date, bands, released_as?.bands, bands_changed)
      new = notebook.Capture { bird, date, bands, released_with: released_as?.bands else bands }
      expect reply.status() == model.capture(new, bands_changed else false)
      if reply.status() == 201 {
        expect json.decode<notebook.Captured>(reply.body) == model.captured(new)
      }
    }
    :withdraw_capture(finch, pick) => {
      choices = model.days_caught(finch.id) + [dates[0]]
      date = choices[Int(pick) % choices.size]
      expect client.delete("/birds/{finch.id}/captures/{date}").status()
        == model.withdraw_capture(finch.id, date)
    }
    :report_death(finch, day, from_capture) => {
      expect report_death(client, finch.id, dates[day], from_capture).status()
        == model.report_death(finch.id, dates[day], from_capture else false)
    }
    :withdraw_death(finch) => {
      expect client.delete("/birds/{finch.id}/death").status() == model.withdraw_death(finch.id)
    }
    :sight(finch, unread, day) => {
      worn = finch.bands.words().list()
      places = List.filled_by(4, place => if unread[place] { "?" } else { worn[place] })
      (date, bands) = (dates[day], places.join(" "))
      reply = sight(client, date, bands)
      if places.all(band => band == "?" or band == "bare") or notebook.is_early(date) {
        expect reply.status() == 400
        return
      }

      sighting = notebook.Sighting { id: reply.text_at("id"), date, bands }
      expect json.decode<notebook.Resolved>(reply.body) == model.resolve(sighting)
      model.sightings.push(sighting)
    }
    :withdraw_sighting(pick) => if not model.sightings.is_empty() {
      sighting = model.sightings.remove(Int(pick) % model.sightings.size)
      expect client.delete("/sightings/{sighting.id}").status() == 204
    }
    :set_season(season, first, last) => {
      expect set_season(client, season.name, dates[first], dates[last]).status()
        == model.set_season(season.name, dates[first], dates[last])
    }
    :remove_season(season) => {
      expect client.delete("/seasons/{season.name}").status() == model.remove_season(season.name)
    }
    :crash => {
      kill()
      start([])
    }
  }
}

fn expect_agreement(client: TestClient, model: Notebook, minimum: Int) {
  expect listed<notebook.Season>(client, "/seasons", "seasons") == model.seasons
  expect listed<notebook.Bird>(client, "/birds", "birds") == model.birds()
  expect listed<notebook.Resolved>(client, "/sightings", "sightings")
    == model.sightings.reversed().map(sighting => model.resolve(sighting))
  expect listed<notebook.History>(client, "/histories", "birds") == model.histories()
  for (query, records) in model.by_query() {
    expect listed<notebook.Estimate>(client, "/estimates{query}", "seasons")
      == List.filled_by(model.seasons.size, at => records.estimate(at, minimum))
  }
}

// The routes that show one item, or filter a list.
fn expect_agreement_in_detail(client: TestClient, model: Notebook, minimum: Int) {
  resolved = model.sightings.reversed().map(sighting => model.resolve(sighting))
  for sighting in resolved {
    expect json.decode<notebook.Resolved>(client.get("/sightings/{sighting.id}").body) == sighting
  }

  for status in ["credited", "ambiguous", "unmatched"] {
    expect listed<notebook.Resolved>(client, "/sightings?status={status}", "sightings")
      == resolved.filter(sighting => sighting.status == status)
  }

  for finch in Finch.all {
    path = "/sightings?bird={finch.id}"
    if not model.bird_ids().has(finch.id) {
      expect client.get(path).status() == 404
      continue
    }

    expect listed<notebook.Resolved>(client, path, "sightings")
      == resolved.filter(sighting => sighting.candidates.has(finch.id))
  }

  for (query, records) in model.by_query() {
    for at, season in model.seasons {
      expect json.decode<notebook.Estimate>(client.get("/estimates/{season.name}{query}").body)
        == records.estimate(at, minimum)
    }
  }
}

// Drawn actions alone would seldom add up to an estimate, so they begin from a study that has two.
// One withdrawal would leave C or D with only its death.
const fieldwork: List<Action> = [
  :set_season(:wet, 1, 2),
  :set_season(:dry, 3, 4),
  :set_season(:cool, 6, 7),
  :set_season(:hot, 8, 9),
  :capture(:a, 1),
  :capture(:a, 3),
  :capture(:a, 7),
  :capture(:b, 2),
  :capture(:c, 0),
  :capture(:d, 4),
  :sight(:a, [false; 4], 9),
  :sight(:b, [false; 4], 6),
  :sight(:b, [false; 4], 8),
  :sight(:c, [false; 4], 2),
  :sight(:c, [false; 4], 4),
  :sight(:c, [false; 4], 7),
  :sight(:d, [false; 4], 8),
  :report_death(:c, 8, none),
  :report_death(:d, 9, true),
]

test "the server agrees with a plain model as records and seasons are corrected" (
  actions: Actions,
  is_strict: Bool,
) {
  set_time_limit(120s)
  minimum = if is_strict { 2 } else { 1 }
  with_settings(["MIN_RESIGHTINGS={minimum}"], () => {
    rosemary = log_in("rosemary")
    var model = Notebook.new()
    for action in fieldwork { act(rosemary, edit model, action) }
    for at in [1, 2] {
      found = model.estimate(at, minimum)
      expect found.survival_from_previous is not none
      expect found.status == if is_strict { "partly_estimated" } else { "estimated" }
    }

    for action in actions {
      act(rosemary, edit model, action)
      expect_agreement(rosemary, model, minimum)
    }

    expect_agreement_in_detail(rosemary, model, minimum)
  })
}
