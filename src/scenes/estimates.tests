// Each season's counts and estimates.
import json
import server/scenarios { Reply, TestClient, checkpoint, kill, start }
import ../counts { Counts }
import ./helpers {
  capture_each, expect_half_survived, log_in, open_seasons, post_small_study, report_deaths,
  set_season, sight_each, with_server, with_settings,
}

with scenarios

// A season's result, which has to be the same on both routes.
fn result_for(client: TestClient, year: Int, query: Str = "") -> Reply {
  found = client.get("/estimates/{year}{query}")
  expect client.get("/estimates{query}").json_at("seasons.{year - 2020}") == found.body
  found
}

fn range_in(found: Reply) -> (Int, Int, Int) {
  (found.int_at("population_low"), found.int_at("population"), found.int_at("population_high"))
}

fn has_no_population(found: Reply) -> Bool {
  [`"population"`, "population_low", "population_high"].all(field => not found.contains(field))
}

// ## Counts, populations and survival

test "a study with no seasons has no estimates" {
  with_server(() => {
    expect log_in("rosemary").get("/estimates").body == `{"seasons":[]}`
    expect log_in("rosemary").get("/estimates/2020").status() == 404
  })
}

test "a bird that's missed and then reappears raises the estimates" {
  with_settings(["MIN_RESIGHTINGS=1"], () => {
    middle = post_small_study().get("/estimates/2021")
    expect middle.text_at("status") == "estimated"

    // M is 2 + 3 * 1 / 1, so N is 3 * 5 / 2, and survival is 5 / 4.
    expect middle.int_at("population_from_all_records") == 8
    expect middle.json_at("survival_from_previous") == "1.250"

    // One of the two birds caught was already banded, so this is twice M.
    expect middle.int_at("population") == 10

    // The margin is 20, but three birds were seen, and a fourth was missed.
    expect middle.int_at("population_low") == 4 and middle.int_at("population_high") == 30
  })
}

test "a season with too few resightings says so, and gives only its counts" {
  with_server(() => {
    rosemary = post_small_study()
    expected = json.object()
      .put("season", "2021")
      .put("status", "too_few_resightings")
      .put("counts", Counts {
        seen: 3,
        resighted: 2,
        released: 3,
        seen_again: 1,
        missed: 1,
        caught: 2,
        recaught: 1,
      })
      .put("reason", "too few of this season's birds were seen earlier (the minimum is 10)")
    expect rosemary.get("/estimates").json_at("seasons.1") == expected.finish()
  })
}

test "the server doesn't start with a minimum of no resightings" {
  with_server(() => {
    kill()
    since = checkpoint()
    start(["MIN_RESIGHTINGS=0"])
    expect since.exit_codes() == [2] and since.was_logged("MIN_RESIGHTINGS")
  })
}

test "only a death that capture caused takes a bird out of those released" {
  with_server(() => {
    rosemary = open_seasons()
    capture_each(rosemary, 1, 100, 2020)
    for year in [2021, 2022] { capture_each(rosemary, 1, 50, year) }
    report_deaths(rosemary, 51, 100, "2020-04-01")
    expect_half_survived(rosemary)

    report_deaths(rosemary, 51, 70, "2020-01-10", from_capture: true)
    for _ in 0..2 {
      expect rosemary.get("/birds/51").json_at("died_from_capture") == "true"
      expect rosemary.get("/estimates/2020").int_at("counts.released") == 80
      expect rosemary.get("/estimates/2021").json_at("survival_from_previous") == "0.625"
      kill()
      start([])
    }

    report_deaths(rosemary, 51, 70, "2020-04-01")
    expect_half_survived(rosemary)
  })
}

// In 2021, the first birds of 2020's hundred are caught, others up to 60 are sighted, and 60 more
// are banded.
fn season_with_sightings(recaught: Int) -> Reply {
  rosemary = open_seasons()
  capture_each(rosemary, 1, 100, 2020)
  capture_each(rosemary, 1, recaught, 2021)
  _ = sight_each(rosemary, recaught + 1, 60, 2021)
  capture_each(rosemary, 101, 160, 2021)
  for (first, last) in [(1, 30), (61, 75), (101, 130)] { capture_each(rosemary, first, last, 2022) }
  rosemary.get("/estimates/2021")
}

test "the population takes the banded share from captures, and not from sightings" {
  with_server(() => {
    found = season_with_sightings(recaught: 20)
    expect json.decode<Counts>(found.json_at("counts")) == Counts {
      seen: 120,
      resighted: 60,
      released: 120,
      seen_again: 60,
      missed: 15,
      caught: 80,
      recaught: 20,
    }

    expect found.text_at("status") == "estimated" and not found.contains("reason")
    expect found.int_at("population") == 360
    expect not found.contains("population_from_captures")  // That was its name in an early release.
    expect found.int_at("population_from_all_records") == 180
    expect found.json_at("survival_from_previous") == "0.900"
  })
}

test "with too few recaptures, a season is partly estimated, and has no population" {
  with_server(() => {
    found = season_with_sightings(recaught: 9)
    expect found.int_at("counts.caught") == 69 and found.int_at("counts.recaught") == 9
    expect not found.contains(`"population"`)
    expect found.text_at("status") == "partly_estimated" and found.text_at("reason") != ""
    expect found.int_at("population_from_all_records") == 180
    expect found.json_at("survival_from_previous") == "0.900"
  })
}

// ## The population's range

// Of 100 birds banded in 2020, 40 are caught in that year, when 40 more are banded. The year after,
// half of the first 40 are caught, and 20 that were missed.
fn post_recaptures(year: Int = 2021, are_only_sighted: Bool = false) -> TestClient {
  rosemary = open_seasons(last_year: 2023)
  capture_each(rosemary, 1, 100, 2020)
  if are_only_sighted {
    _ = sight_each(rosemary, 1, 40, year)
  } else {
    capture_each(rosemary, 1, 40, year)
  }

  capture_each(rosemary, 101, 140, year)
  for (first, last) in [(1, 20), (41, 60)] { capture_each(rosemary, first, last, year + 1) }
  rosemary
}

test "a population has a range, and a season with too few resightings has none" {
  with_server(() => {
    rosemary = post_recaptures()
    found = result_for(rosemary, 2021)
    expect found.text_at("status") == "estimated" and range_in(found) == (144, 240, 336)
    for year in [2020, 2022, 2023] {
      other = result_for(rosemary, year)
      expect other.text_at("status") == "too_few_resightings" and has_no_population(other)
    }
  })
}

test "later sightings narrow the range, until they're withdrawn" {
  with_server(() => {
    rosemary = post_recaptures()
    ids = sight_each(rosemary, 21, 40, 2022) + sight_each(rosemary, 61, 80, 2022)
    expect range_in(result_for(rosemary, 2021)) == (174, 240, 306)

    for id in ids { expect rosemary.delete("/sightings/{id}").status() == 204 }
    expect range_in(result_for(rosemary, 2021)) == (144, 240, 336)
    kill()
    start([])
    expect range_in(result_for(rosemary, 2021)) == (144, 240, 336)
  })
}

test "the range takes the captures as its sample, and not all the birds seen" {
  with_server(() => {
    rosemary = post_recaptures()
    _ = sight_each(rosemary, 81, 100, 2021)
    found = result_for(rosemary, 2021)
    expect found.int_at("counts.seen") == 100 and found.int_at("counts.caught") == 80
    expect range_in(found) == (184, 320, 456)
  })
}

test "only a death that capture caused changes the range" {
  with_server(() => {
    rosemary = post_recaptures()
    report_deaths(rosemary, 101, 120, "2021-01-10", from_capture: true)
    found = result_for(rosemary, 2021)
    expect found.int_at("counts.released") == 60 and range_in(found) == (130, 200, 270)

    report_deaths(rosemary, 101, 120, "2021-01-10")
    expect range_in(result_for(rosemary, 2021)) == (144, 240, 336)
  })
}

test "a death from capture counts only in the season that has its date" {
  with_server(() => {
    rosemary = open_seasons(last_year: 2023)
    capture_each(rosemary, 1, 100, 2020)
    for (first, last) in [(1, 40), (101, 140)] {
      capture_each(rosemary, first, last, 2021, "04-30")
    }

    for (first, last) in [(1, 20), (41, 60)] { capture_each(rosemary, first, last, 2022) }
    report_deaths(rosemary, 101, 120, "2021-05-01", from_capture: true)
    left_out = result_for(rosemary, 2021)
    expect left_out.int_at("counts.released") == 80 and range_in(left_out) == (144, 240, 336)
    expect left_out.json_at("survival_from_previous") == "1.200"

    expect set_season(rosemary, "2021", "2021-01-01", "2021-05-01").status() == 200
    counted = result_for(rosemary, 2021)
    expect counted.int_at("counts.released") == 60 and range_in(counted) == (130, 200, 270)
    expect counted.json_at("survival_from_previous") == "1.000"
  })
}

test "captures between seasons raise the population and its range only once a season has them" {
  with_server(() => {
    rosemary = open_seasons(last_year: 2023)
    for (last, year) in [(100, 2020), (20, 2021), (10, 2022)] {
      capture_each(rosemary, 1, last, year)
    }

    report_deaths(rosemary, 21, 60, "2022-02-01")
    capture_each(rosemary, 61, 100, 2021, "08-01")
    left_out = result_for(rosemary, 2021)
    expect range_in(left_out) == (20, 20, 20)
    expect left_out.json_at("survival_from_previous") == "0.200"

    expect set_season(rosemary, "dry", "2021-05-01", "2021-12-31").status() == 200
    expect rosemary.get("/histories").json_at("seasons") == `["2020","2021","dry","2022","2023"]`
    counted = result_for(rosemary, 2021)
    expect range_in(counted) == (61, 100, 139)
    expect counted.json_at("survival_from_previous") == "1.000"
  })
}

test "the population from all records has no range" {
  with_server(() => {
    found = result_for(post_recaptures(are_only_sighted: true), 2021)
    expect found.text_at("status") == "partly_estimated" and has_no_population(found)
    expect found.int_at("population_from_all_records") == 240
  })
}

test "a season with no survival still has its population's range" {
  with_server(() => {
    found = result_for(post_recaptures(year: 2022), 2022)
    expect found.text_at("status") == "partly_estimated"
    expect not found.contains("survival_from_previous") and range_in(found) == (144, 240, 336)
  })
}

test "when every bird is caught, the range is just the population" {
  with_server(() => {
    rosemary = open_seasons(last_year: 2023)
    for year in 2020..=2022 { capture_each(rosemary, 1, 20, year) }
    expect range_in(result_for(rosemary, 2021)) == (20, 20, 20)
  })
}

// ## Estimates from captures alone

// Of 100 birds banded in 2020, the net catches both halves alike, but only the first is sighted.
// This is README.md's first study.
fn post_uneven_sightings() -> TestClient {
  rosemary = open_seasons(last_year: 2023)
  capture_each(rosemary, 1, 100, 2020)
  for (first, last) in [(1, 20), (51, 70), (101, 140)] { capture_each(rosemary, first, last, 2021) }
  for (first, last) in [(1, 10), (21, 35), (51, 60), (71, 85), (101, 120)] {
    capture_each(rosemary, first, last, 2022)
  }

  for year in [2021, 2022] { _ = sight_each(rosemary, 1, 50, year) }
  rosemary
}

test "uneven sightings pull the population down, but not the one from captures alone" {
  with_server(() => {
    rosemary = post_uneven_sightings()
    for query in ["", "?records=", "?records=all"] {
      pulled = result_for(rosemary, 2021, query)
      expect pulled.int_at("counts.seen") == 110 and range_in(pulled) == (146, 181, 216)
      expect pulled.json_at("survival_from_previous") == "0.906"
    }

    found = result_for(rosemary, 2021, "?records=captures")
    expect json.decode<Counts>(found.json_at("counts")) == Counts {
      seen: 80,
      resighted: 40,
      released: 80,
      seen_again: 40,
      missed: 30,
      caught: 80,
      recaught: 40,
    }

    expect range_in(found) == (147, 200, 253) and found.int_at("population_from_all_records") == 200
    expect found.json_at("survival_from_previous") == "1.000"

    report_deaths(rosemary, 121, 140, "2021-01-10", from_capture: true)
    after_deaths = result_for(rosemary, 2021, "?records=captures")
    expect after_deaths.int_at("counts.released") == 60 and after_deaths.int_at("population") == 170
  })
}

test "with captures alone, sightings count toward neither the floor nor the minimum" {
  are_only_sighted = each(false, true)
  with_server(() => {
    rosemary = open_seasons(last_year: 2023)
    capture_each(rosemary, 1, 100, 2020)
    capture_each(rosemary, 1, 20, 2021)
    for (first, last) in [(1, 10), (41, 50)] {
      if are_only_sighted {
        _ = sight_each(rosemary, first, last, 2022)
      } else {
        capture_each(rosemary, first, last, 2022)
      }
    }

    expect range_in(result_for(rosemary, 2021)) == (30, 40, 52)
    found = result_for(rosemary, 2021, "?records=captures")
    if are_only_sighted {
      expect found.text_at("status") == "too_few_resightings" and has_no_population(found)
      expect found.int_at("counts.seen_again") == 0
    } else {
      expect range_in(found) == (30, 40, 52)
    }
  })
}

test "estimates are from all records or from captures, and nothing else" {
  with_server(() => {
    rosemary = open_seasons()
    for path in ["/estimates", "/estimates/2021"] {
      for records in ["sightings", "Captures", "captures,all", "1"] {
        expect rosemary.get("{path}?records={records}").status() == 400
      }
    }

    expect rosemary.get("/estimates/1999?records=sightings").status() == 400
    expect rosemary.get("/estimates/1999?records=captures").status() == 404
  })
}
