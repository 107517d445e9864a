// Posting and withdrawing captures, and the birds that they add up to.
import tasks
import server/scenarios
import ./helpers {
  candidates, capture, expect_bird, expect_error, less_one, metal_only, open_seasons, original,
  recruit, replaced, report_death, with_server,
}

with scenarios

test "a bird is made by its first capture, and goes with its last" {
  with_server(() => {
    ben = recruit("ben", :bander)
    for date in ["2021-02-01", "2020-02-01", "2021-02-01"] {
      expect capture(ben, "A1", date, "red blue metal bare").status() == 201
    }

    expect ben.get("/birds/A1").json_at("caught_on") == `["2020-02-01","2021-02-01"]`
    expect ben.delete("/birds/A1/captures/2020-02-02").status() == 404
    expect ben.delete("/birds/A1/captures/2020-02-01").status() == 204
    expect ben.get("/birds").json_at("birds.0.caught_on") == `["2021-02-01"]`
    expect ben.delete("/birds/A1/captures/2021-02-01").status() == 204
    expect ben.get("/birds/A1").status() == 404
  })
}

test "birds are listed by id, in pages" {
  with_server(() => {
    ben = recruit("ben", :bander)
    for id in ["C", "A", "B"] { _ = capture(ben, id, "2020-02-01", "red blue metal bare") }

    first = ben.get("/birds?limit=2")
    expect first.int_at("birds.size") == 2
    expect first.text_at("birds.0.id") == "A" and first.text_at("birds.1.id") == "B"
    second = ben.get("/birds?limit=2&from={first.text_at("next")}")
    expect second.int_at("birds.size") == 1 and second.text_at("birds.0.id") == "C"
    expect second.json_at("next") == "null"
  })
}

test "a capture that can't be right is refused" {
  with_server(() => {
    ben = recruit("ben", :bander)
    expect capture(ben, "A1", "2027-03-01", "red blue metal bare").status() == 201
    expect capture(ben, "A1", "2027-03-02", "red blue metal bare").text_at("error") == "future_date"
    expect capture(ben, "A1", "2020-02-01", "red red metal bare").text_at("error") == "other_bands"
    expect capture(ben, "A2", "2020-02-01", "bare bare bare bare").text_at("error") == "no_bands"
    expect capture(ben, "a1", "2020-02-01", "red blue metal bare").text_at("field") == "bird"
    for bands in ["red ? metal bare", "red blue metal", "red blue metal mauve"] {
      expect capture(ben, "A2", "2020-02-01", bands).status() == 400
    }

    expect ben.get("/birds").int_at("birds.size") == 1
  })
}

test "a bird is released with four known places, and at least one band" {
  with_server(() => {
    ben = recruit("ben", :bander)
    expect capture(ben, "A", "2021-02-10", less_one, "bare bare bare bare").text_at("error")
      == "no_bands"
    expect capture(ben, "A", "2021-02-10", "bare bare bare bare", original).text_at("error")
      == "no_bands"
    for bands in ["red ? metal green", "red blue metal", "red blue metal mauve"] {
      expect capture(ben, "A", "2021-02-10", less_one, released_with: bands).status() == 400
    }

    body = `{"bird":"A","date":"2021-02-10","bands":["red","red","red","red"],"released_with":null}`
    expect ben.post("/captures", body).status() == 400
    expect ben.get("/birds/A").status() == 404
  })
}

test "a bander is told when a combination is already in use" {
  with_server(() => {
    ben = recruit("ben", :bander)
    expect capture(ben, "A1", "2020-02-01", "red blue metal bare").json_at("same_bands_as") == "[]"
    expect capture(ben, "A2", "2020-02-01", "red blue metal bare").json_at("same_bands_as")
      == `["A1"]`
  })
}

// ## Noticing a mistyped id

test "a capture has to follow on from the one before it, or lead to the one after" {
  with_server(() => {
    ben = recruit("ben", :bander)
    for (bird, year, bands, released_with, status) in [
      ("A", 2022, less_one, original, 201),
      ("A", 2020, original, original, 201),
      ("A", 2021, original, original, 201),
      ("B", 2021, metal_only, replaced, 201),
      ("B", 2020, replaced, original, 409),
      ("B", 2020, metal_only, metal_only, 201),
      ("C", 2020, original, original, 201),
      ("C", 2021, original, replaced, 201),
      ("C", 2022, original, original, 409),
      ("C", 2022, less_one, replaced, 201),
    ] {
      reply = capture(ben, bird, "{year}-01-10", bands, released_with)
      expect reply.status() == status
      if status == 409 { expect reply.text_at("error") == "other_bands" }
    }
  })
}

test "a capture that doesn't follow on has to be confirmed, which excuses nothing else" {
  with_server(() => {
    ben = recruit("ben", :bander)
    _ = capture(ben, "A", "2020-01-10", original)
    for flag in [none, some(false)] {
      expect_error(
        capture(ben, "A", "2021-01-10", less_one, bands_changed: flag),
        409,
        "other_bands",
      )
    }

    expect capture(ben, "A", "2021-01-10", less_one, bands_changed: true).status() == 201
    expect capture(ben, "A", "2021-01-10", less_one).status() == 201
    for (bands, released_with) in [(less_one, original), (original, less_one)] {
      second = capture(ben, "A", "2021-01-10", bands, released_with, bands_changed: true)
      expect_error(second, 409, "other_bands")
    }

    for flag in [`"yes"`, "1", "null"] {
      body = `{"bird":"A","date":"2021-02-10","bands":["bare","blue","metal","green"],"bands_changed":FLAG}`
      expect ben.post("/captures", body.replace("FLAG", flag)).status() == 400
    }

    _ = report_death(ben, "A", "2021-04-01")
    expect_error(capture(ben, "A", "2022-01-10", replaced), 409, "other_bands")
    expect_error(
      capture(ben, "A", "2022-01-10", replaced, bands_changed: true),
      409,
      "caught_after_death",
    )
    expect_bird(ben, "A", less_one, [
      ("2020-01-10", original, original),
      ("2021-01-10", less_one, less_one),
    ])
  })
}

test "a mistyped id is noticed, though the bird once wore the bands that were found" {
  with_server(() => {
    rosemary = open_seasons(last_year: 2023)
    for id in ["101", "102"] { _ = capture(rosemary, id, "2020-01-10", metal_only) }
    expect capture(rosemary, "101", "2021-01-10", metal_only, original).status() == 201
    expect_error(capture(rosemary, "101", "2022-01-10", metal_only, replaced), 409, "other_bands")
    expect capture(rosemary, "102", "2022-01-10", metal_only, replaced).status() == 201
    expect candidates(rosemary, "2023-03-01", original) == ["101"]
    expect candidates(rosemary, "2023-03-01", replaced) == ["102"]

    expect capture(rosemary, "101", "2021-01-10", metal_only, original).status() == 201
    expect_bird(rosemary, "101", original, [
      ("2020-01-10", metal_only, metal_only),
      ("2021-01-10", metal_only, original),
    ])
    expect capture(rosemary, "101", "2022-01-10", metal_only, replaced, bands_changed: true)
        .status()
      == 201
  })
}

// ## Captures that are posted at once

test "captures of one bird that are posted at once are all kept" {
  with_server(() => {
    ben = recruit("ben", :bander)
    _ = simulate(
      only: [],
      () => tasks.map_index(3, i => capture(ben, "A1", "202{i}-02-01", "red blue metal bare")),
    )
    expect ben.get("/birds/A1").int_at("caught_on.size") == 3
  })
}

test "two birds that get one combination at once aren't both thought to be alone in it" {
  with_server(() => {
    ben = recruit("ben", :bander)
    told = simulate(only: [], () => tasks.map_index(2, i => {
      capture(ben, "A{i}", "2020-02-01", "red blue metal bare").json_at("same_bands_as")
    }))

    expect told[0] == `["A1"]` or told[1] == `["A0"]`
  })
}
