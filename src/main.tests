// Tests of the server as a whole. Those about one subject are in scenes/.
import server/access_test { Customer }
import server/request_search
import server/scenarios
import ./scenes/helpers {
  capture, change_password, log_in, recruit, set_season, sight, with_server,
}

with scenarios

// Makes one person in each role, and some records, for the next two tests.
fn set_up_team(name: Str) -> Customer {
  rosemary = log_in("rosemary")
  bander = recruit("{name}-bander", :bander)
  observer = recruit("{name}-observer", :observer)

  // The password stays the same, so that the search can replay this request.
  (joined, password) = (recruit("{name}-visitor", :visitor), "{name}-visitor password")
  visitor = joined.with_login(change_password(joined, password, password))

  _ = set_season(rosemary, "2020", "2020-01-01", "2020-04-30")
  _ = capture(bander, name.upper_ascii(), "2020-02-01", "red blue metal bare")
  _ = sight(observer, "2020-03-01", "red blue metal ?")
  _ = observer.get("/histories/{name.upper_ascii()}")

  Customer {
    people: [rosemary, bander, observer, visitor],
    refused: [
      (visitor, "/* except /join /login /logout /password /healthz"),
      (observer, "POST PUT DELETE /* except /join /login /logout /password /sightings/*"),
      (observer, "/team/*"),
      (bander, "PUT DELETE /seasons/*"),
      (bander, "/team/*"),
    ],
  }
}

test "each route refuses the roles that it isn't for" {
  set_time_limit(5m)
  access_test.run(with_server, set_up_team, [:shared("/*")])
}

test "no sequence of requests breaks a rule or causes a panic" (seed: request_search.Seed) {
  set_time_limit(120s)
  request_search.run(with_server, seed, set_up_team)
}
