// Each bird's seen-or-unseen history.
import server/scenarios
import ./helpers { capture, log_in, set_season, sight, with_server }

with scenarios

test "histories follow the records and the seasons as they're corrected" {
  with_server(() => {
    rosemary = log_in("rosemary")
    for year in [2022, 2020, 2021] {
      _ = set_season(rosemary, "{year}", "{year}-01-01", "{year}-04-30")
    }

    _ = capture(rosemary, "B1", "2020-02-01", "red blue metal green")
    for _ in 0..3 { _ = sight(rosemary, "2022-02-01", "red blue metal ?") }
    expect rosemary.get("/histories").body
      == `{"seasons":["2020","2021","2022"],"birds":[{"id":"B1","history":"101"}]}`

    _ = capture(rosemary, "A1", "2021-02-01", "red blue metal white")
    expect rosemary.get("/histories").json_at("birds")
      == `[{"id":"A1","history":"010"},{"id":"B1","history":"100"}]`

    _ = rosemary.delete("/birds/A1/captures/2021-02-01")
    _ = rosemary.delete("/seasons/2021")
    expect rosemary.get("/histories").json_at("birds") == `[{"id":"B1","history":"11"}]`
  })
}

test "one bird's history can be read by itself" {
  with_server(() => {
    rosemary = log_in("rosemary")
    _ = set_season(rosemary, "wet", "2020-01-01", "2020-04-30")
    _ = set_season(rosemary, "dry", "2020-05-01", "2020-12-31")
    _ = capture(rosemary, "A1", "2020-02-01", "red blue metal white")
    _ = capture(rosemary, "B1", "2020-06-01", "red blue metal green")
    expect rosemary.get("/histories/B1").json_at("seasons")
      == `[{"season":"wet","seen":false},{"season":"dry","seen":true}]`
    expect rosemary.get("/histories/C1").status() == 404
  })
}
