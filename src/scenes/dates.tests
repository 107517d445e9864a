// Dates that are too early or in the future, on every route that takes one.
import server/scenarios
import ./helpers {
  capture, expect_error, open_seasons, original, replaced, report_death, set_season, sight,
  with_server,
}

with scenarios

test "a mistyped year is refused, and leaves other birds' sightings alone" {
  with_server(() => {
    rosemary = open_seasons(last_year: 2023)
    _ = capture(rosemary, "A", "2020-01-10", original)
    path = "/sightings/{sight(rosemary, "2020-03-01", original).text_at("id")}"
    _ = report_death(rosemary, "A", "2020-04-01")
    _ = capture(rosemary, "B", "2022-01-10", original)

    refused = capture(rosemary, "B", "0023-01-10", original)
    expect_error(refused, 400, "early_date")
    expect refused.text_at("message") == "a date can't be before 1900-01-01"
    expect rosemary.get(path).text_at("bird") == "A"
    expect_error(sight(rosemary, "1899-12-31", original), 400, "early_date")
    expect_error(report_death(rosemary, "B", "0023-01-10"), 400, "early_date")
    expect_error(set_season(rosemary, "2019", "0019-01-01", "2019-04-30"), 400, "early_date")
    expect sight(rosemary, "1900-01-01", original).status() == 201
  })
}

test "a date before 1900 is refused ahead of any conflict, and 1900 itself is taken" {
  early = each("0000-01-01", "1899-12-31")
  with_server(() => {
    rosemary = open_seasons()
    keyed = rosemary.with_header("idempotency-key", "line-1")
    expect capture(keyed, "A", "1900-01-01", original).status() == 201
    for client in [rosemary, keyed] {
      expect_error(capture(client, "A", early, replaced), 400, "early_date")
      expect_error(sight(client, early, original), 400, "early_date")
      expect_error(report_death(client, "A", early), 400, "early_date")
      expect_error(set_season(client, "wet", early, "2020-04-30"), 400, "early_date")
      expect_error(set_season(client, "wet", "2020-01-01", early), 400, "early_date")
    }

    expect report_death(rosemary, "A", "1900-01-01").status() == 200
    expect set_season(rosemary, "wet", "1900-01-01", "1900-01-01").status() == 200
  })
}

test "a request with a bad date and another fault always gets the same one of the two errors" {
  with_server(() => {
    rosemary = open_seasons(last_year: 2023)
    expect capture(rosemary, "A", "2020-01-10", original).status() == 201
    expect_error(capture(rosemary, "A", "1899-12-31", "bare bare bare bare"), 400, "early_date")
    expect_error(capture(rosemary, "A", "9999-01-01", "bare bare bare bare"), 400, "no_bands")
    expect_error(capture(rosemary, "A", "9999-01-01", replaced), 400, "future_date")
    expect_error(report_death(rosemary, "Z", "9999-01-01"), 400, "future_date")
    refused = set_season(rosemary, "x".repeat(65), "1899-01-01", "1899-04-30")
    expect refused.status() == 400 and refused.text_at("message").contains("64")
  })
}

test "a season may be in the future" {
  with_server(() => {
    expect set_season(open_seasons(last_year: 2023), "9999", "9999-01-01", "9999-04-30").status()
      == 200
  })
}
