// Following a bird when its bands are lost or replaced.
import json
import tasks
import server/scenarios { TestClient, kill, start }
import ../counts { Counts }
import ./helpers {
  bands_of, candidates, capture, capture_each, expect_bird, expect_error, history_of, less_one,
  listed, open_seasons, original, recruit, replaced, sight, with_server,
}

with scenarios

data Sighted is json.Json { date: Text, bands: List<Text> }

fn sightings_at(client: TestClient, path: Str) -> List<Text> {
  listed<Sighted>(client, path, "sightings").map(found => "{found.date} {found.bands.join(" ")}")
}

// The combinations in which A would be credited with a sighting on that day.
fn credited_on(client: TestClient, date: Str) -> List<Text> {
  all: List<Text> = [original, less_one, replaced]
  all.filter(bands => candidates(client, date, bands) == ["A"])
}

// Gives A a new combination in 2021, and sights it before, on and after that day.
fn replace_bands() -> TestClient {
  rosemary = open_seasons(last_year: 2023)
  _ = capture(rosemary, "A", "2020-01-10", original)
  expect capture(rosemary, "A", "2021-01-10", original, released_with: replaced).status() == 201
  expect candidates(rosemary, "2021-01-10", original) == ["A"]
  expect candidates(rosemary, "2021-01-11", original) == []
  expect candidates(rosemary, "2021-01-09", replaced) == []
  for date in ["2021-01-10", "2023-03-01"] { expect candidates(rosemary, date, replaced) == ["A"] }
  expect candidates(rosemary, "2021-01-10", "red yellow metal green") == []
  rosemary
}

test "a band that's found missing may have come off on any day since the last capture" {
  with_server(() => {
    rosemary = open_seasons(last_year: 2023)
    _ = capture(rosemary, "A", "2020-01-10", original)
    posted = sight(rosemary, "2021-03-01", less_one)
    expect posted.text_at("status") == "unmatched"

    expect capture(rosemary, "A", "2022-01-10", less_one, released_with: original).status() == 201
    expect rosemary.get("/sightings/{posted.text_at("id")}").text_at("bird") == "A"
    expect history_of(rosemary, "A") == "1110"
    for date in ["2020-01-11", "2022-01-10"] {
      expect candidates(rosemary, date, less_one) == ["A"]
    }

    for date in ["2020-01-10", "2022-01-11"] { expect candidates(rosemary, date, less_one) == [] }
    expect candidates(rosemary, "2021-03-01", original) == ["A"]
    expect candidates(rosemary, "2021-03-01", "? blue metal green") == ["A"]
  })
}

test "a bird that lost a band becomes the rival of one that it then looked like" {
  with_server(() => {
    rosemary = open_seasons(last_year: 2023)
    _ = capture(rosemary, "A", "2020-01-10", original)
    _ = capture(rosemary, "B", "2020-01-10", less_one)
    posted = sight(rosemary, "2021-03-01", less_one)
    expect posted.text_at("bird") == "B" and history_of(rosemary, "B") == "1100"

    mended = capture(rosemary, "A", "2022-01-10", less_one, released_with: original)
    expect mended.json_at("same_bands_as") == "[]"
    shared = rosemary.get("/sightings/{posted.text_at("id")}")
    expect shared.text_at("status") == "ambiguous" and shared.json_at("candidates") == `["A","B"]`
    expect history_of(rosemary, "A") == "1010" and history_of(rosemary, "B") == "1000"
    expect capture(rosemary, "C", "2023-01-10", less_one).json_at("same_bands_as") == `["A","B"]`
  })
}

test "a new combination takes the old one's place on the day that it's put on" {
  with_server(() => {
    rosemary = replace_bands()
    expect_bird(rosemary, "A", replaced, [
      ("2020-01-10", original, original),
      ("2021-01-10", original, replaced),
    ])
    expect history_of(rosemary, "A") == "1101"
  })
}

test "withdrawing a change of bands changes whom stored sightings are credited to" {
  with_server(() => {
    rosemary = replace_bands()
    expect capture(rosemary, "B", "2022-01-10", original).json_at("same_bands_as") == `["A"]`
    posted = sight(rosemary, "2022-03-01", original)
    expect posted.text_at("bird") == "B"

    expect rosemary.delete("/birds/A/captures/2021-01-10").status() == 204
    expect_bird(rosemary, "A", original, [("2020-01-10", original, original)])
    shared = rosemary.get("/sightings/{posted.text_at("id")}")
    expect shared.text_at("status") == "ambiguous" and shared.json_at("candidates") == `["A","B"]`
    expect sightings_at(rosemary, "/sightings?status=unmatched") == [
      "2021-01-10 red yellow metal green",
      "2023-03-01 {replaced}",
      "2021-01-10 {replaced}",
      "2021-01-09 {replaced}",
    ]

    expect rosemary.get("/sightings?bird=B").json_at("sightings") == "[{shared.body}]"
    expect sightings_at(rosemary, "/sightings?bird=B&status=credited") == []
    expect sightings_at(rosemary, "/sightings?bird=A&status=credited")
      == ["2021-01-11 {original}", "2021-01-10 {original}"]
    for id in ["Z", "a"] { expect rosemary.get("/sightings?bird={id}").status() == 404 }
  })
}

test "a capture in the old bands is taken once the change of bands is withdrawn" {
  with_server(() => {
    rosemary = open_seasons(last_year: 2023)
    expect capture(rosemary, "A", "2020-01-10", original).status() == 201
    expect capture(rosemary, "A", "2021-01-10", original, released_with: replaced).status() == 201
    expect capture(rosemary, "A", "2023-01-10", replaced).status() == 201
    expect_error(capture(rosemary, "A", "2022-01-10", original), 409, "other_bands")

    expect rosemary.delete("/birds/A/captures/2021-01-10").status() == 204
    expect capture(rosemary, "A", "2022-01-10", original).status() == 201
    expect credited_on(rosemary, "2022-03-01") == [original, replaced]
  })
}

test "changes of bands may be posted in any order, and withdrawn" {
  order = each([0, 1, 2], [0, 2, 1], [1, 0, 2], [1, 2, 0], [2, 0, 1], [2, 1, 0])
  captures = [
    ("2020-01-10", original, original),
    ("2021-01-10", less_one, replaced),
    ("2022-01-10", replaced, replaced),
  ]
  with_server(() => {
    ben = recruit("ben", :bander)
    for at in order {
      (date, bands, released_with) = captures[at]
      expect capture(ben, "A", date, bands, released_with, bands_changed: true).status() == 201
    }

    for _ in 0..2 {
      expect_bird(ben, "A", replaced, captures)
      expect credited_on(ben, "2020-03-01") == [original, less_one]
      expect credited_on(ben, "2021-03-01") == [replaced]
      kill()
      start([])
    }

    expect ben.delete("/birds/A/captures/2021-01-10").status() == 204
    for date in ["2020-03-01", "2021-03-01"] {
      expect credited_on(ben, date) == [original, replaced]
    }

    expect_error(capture(ben, "A", "2023-01-10", less_one), 409, "other_bands")
  })
}

test "of two captures on one day that are posted at once with other bands, just one is kept" {
  with_server(() => {
    ben = recruit("ben", :bander)
    _ = capture(ben, "A", "2020-01-10", original)
    choices = [less_one, replaced]
    statuses = simulate(only: [], () => tasks.map_index(2, i => {
      capture(ben, "A", "2021-01-10", original, choices[i], bands_changed: true).status()
    }))

    expect statuses.sorted() == [201, 409]
    kept = choices[if statuses[0] == 201 { 0 } else { 1 }]
    expect credited_on(ben, "2021-03-01") == [kept]
  })
}

test "the estimates follow birds into their new combinations" {
  with_server(() => {
    rosemary = open_seasons(last_year: 2023)
    capture_each(rosemary, 1, 100, 2020)
    for bird in 1..=40 {
      expect capture(rosemary, "{bird}", "2021-01-10", bands_of(bird), bands_of(100 + bird))
          .status()
        == 201
    }

    capture_each(rosemary, 41, 60, 2022)
    for bird in 1..=20 {
      expect candidates(rosemary, "2022-03-01", bands_of(100 + bird)) == ["{bird}"]
    }

    for bird in 21..=40 {
      expect candidates(rosemary, "2022-03-01", bands_of(bird)) == []
    }

    found = rosemary.get("/estimates/2021")
    expect json.decode<Counts>(found.json_at("counts")) == Counts {
      seen: 40,
      resighted: 40,
      released: 40,
      seen_again: 20,
      missed: 20,
      caught: 40,
      recaught: 40,
    }

    expect found.int_at("population") == 80 and found.int_at("population_from_all_records") == 80
    expect found.json_at("survival_from_previous") == "0.800"
  })
}
