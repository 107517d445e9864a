// Dates whose year must be mistyped, on every route that takes one.
import server/scenarios
import ./helpers {
  capture, expect_error, open_seasons, original, replaced, report_death, set_season, sight,
  with_server,
}

with scenarios

test "a mistyped year is refused, and leaves other birds' sightings alone" {
  with_server(() => {
    rosemary = open_seasons(last_year: 2023)
    _ = capture(rosemary, "A", "2020-01-10", original)
    path = "/sightings/{sight(rosemary, "2020-03-01", original).text_at("id")}"
    _ = report_death(rosemary, "A", "2020-04-01")
    _ = capture(rosemary, "B", "2022-01-10", original)

    expect_error(capture(rosemary, "B", "0023-01-10", original), 400, "early_date")
    expect rosemary.get(path).text_at("bird") == "A"
    expect_error(sight(rosemary, "1899-12-31", original), 400, "early_date")
    expect_error(report_death(rosemary, "B", "0023-01-10"), 400, "early_date")
    expect_error(set_season(rosemary, "2019", "0019-01-01", "2019-04-30"), 400, "early_date")
    expect sight(rosemary, "1900-01-01", original).status() == 201
  })
}

test "a date before 1900 is refused ahead of any conflict, and 1900 itself is taken" {
  early = each("0000-01-01", "1899-12-31")
  with_server(() => {
    rosemary = open_seasons()
    keyed = rosemary.with_header("idempotency-key", "line-1")
    expect capture(keyed, "A", "1900-01-01", original).status() == 201
    for client in [rosemary, keyed] {
      expect_error(capture(client, "A", early, replaced), 400, "early_date")
      expect_error(sight(client, early, original), 400, "early_date")
      expect_error(report_death(client, "A", early), 400, "early_date")
      expect_error(set_season(client, "wet", early, "2020-04-30"), 400, "early_date")
      expect_error(set_season(client, "wet", "2020-01-01", early), 400, "early_date")
    }

    expect report_death(rosemary, "A", "1900-01-01").status() == 200
    expect set_season(rosemary, "wet", "1900-01-01", "1900-01-01").status() == 200
  })
}
