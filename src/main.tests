// These tests run the real server on a simulated network, disk and clock, which starts on
// 2027-03-01.
import json
import tasks
import server/access_test { Customer }
import server/request_search
import server/scenarios { Reply, TestClient, anonymous, as_user, kill, start }

with scenarios

fn with_server(scene: fn()) {
  coordinator = ["COORDINATOR_NAME=rosemary", "COORDINATOR_PASSWORD=rosemary password"]
  scenarios.run(main, settings: coordinator, scene)
}

fn log_in(name: Str) -> TestClient {
  as_user(name)
    .with_login(anonymous().post("/login", "name={name}&password={name}+password", :form))
}

// Signs someone up, and has the coordinator give them a role.
fn recruit(name: Str, role: Role) -> TestClient {
  joined = anonymous().post("/join", "name={name}&password={name}+password", :form)
  expect log_in("rosemary").put("/team/{name}", role_body(role)).status() == 200
  as_user(name).with_login(joined)
}

fn role_body(role: Role) -> Text { json.object().put("role", role.name).finish() }

fn set_season(client: TestClient, name: Str, first_day: Str, last_day: Str) -> Reply {
  days = json.object().put("first_day", first_day).put("last_day", last_day)
  client.put("/seasons/{name}", days.finish())
}

// Takes bands as words, as in "red ? metal bare", where ? is one that couldn't be read.
fn bands_in(words: Str) -> List<Text?> {
  words.words().map(word => if word == "?" { none } else { some("{word}") })
}

fn capture(client: TestClient, bird: Str, date: Str, bands: Str) -> Reply {
  body = json.object().put("bird", bird).put("date", date).put("bands", bands_in(bands))
  client.post("/captures", body.finish())
}

fn report_death(client: TestClient, bird: Str, date: Str) -> Reply {
  client.put("/birds/{bird}/death", json.object().put("date", date).finish())
}

test "seasons may touch, but not share a day" {
  with_server(() => {
    rosemary = log_in("rosemary")
    expect set_season(rosemary, "wet", "2020-01-01", "2020-04-30").status() == 200
    kill()
    start([])
    expect set_season(rosemary, "dry", "2020-04-30", "2020-12-31").status() == 409
    expect set_season(rosemary, "dry", "2019-01-01", "2020-12-31").status() == 409
    expect set_season(rosemary, "dry", "2020-12-31", "2020-05-01").status() == 400
    expect set_season(rosemary, "dry", "2020-05-01", "2020-12-31").status() == 200
    expect set_season(rosemary, "wet", "2020-02-01", "2020-04-30").status() == 200
  })
}

test "when two seasons ask for the same days at once, only one gets them" {
  with_server(() => {
    rosemary = log_in("rosemary")
    statuses = simulate(only: [], () => tasks.map_index(2, i => {
      set_season(rosemary, "season-{i}", "2020-01-01", "2020-04-30").status()
    }))

    expect statuses.sorted() == [200, 409]
  })
}

test "seasons are listed by date, whatever their names" {
  with_server(() => {
    rosemary = log_in("rosemary")
    _ = set_season(rosemary, "dry", "2020-05-01", "2020-12-31")
    _ = set_season(rosemary, "wet", "2020-01-01", "2020-04-30")
    expect rosemary.get("/seasons").text_at("seasons.0.name") == "wet"
    expect rosemary.delete("/seasons/wet").status() == 204
    expect rosemary.delete("/seasons/wet").status() == 404
    expect rosemary.get("/seasons").int_at("seasons.size") == 1
  })
}

test "the study is open only to those whom a coordinator has given a role" {
  with_server(() => {
    (rosemary, olga) = (log_in("rosemary"), recruit("olga", :observer))
    expect anonymous().get("/seasons").status() == 401
    expect olga.get("/seasons").status() == 200
    expect olga.put("/team/olga", role_body(:bander)).status() == 403
    expect rosemary.get("/team").json_at("team.1") == `{"name":"olga","role":"observer"}`

    expect rosemary.put("/team/olga", role_body(:visitor)).status() == 200
    expect olga.get("/seasons").status() == 403
    expect rosemary.get("/team").int_at("team.size") == 1
  })
}

test "a bird is made by its first capture, and goes with its last" {
  with_server(() => {
    ben = recruit("ben", :bander)
    for date in ["2021-02-01", "2020-02-01", "2021-02-01"] {
      expect capture(ben, "A1", date, "red blue metal bare").status() == 201
    }

    expect ben.get("/birds/A1").json_at("caught_on") == `["2020-02-01","2021-02-01"]`
    expect ben.delete("/birds/A1/captures/2020-02-02").status() == 404
    expect ben.delete("/birds/A1/captures/2020-02-01").status() == 204
    expect ben.get("/birds").json_at("birds.0.caught_on") == `["2021-02-01"]`
    expect ben.delete("/birds/A1/captures/2021-02-01").status() == 204
    expect ben.get("/birds/A1").status() == 404
  })
}

test "a capture that can't be right is refused" {
  with_server(() => {
    ben = recruit("ben", :bander)
    expect capture(ben, "A1", "2027-03-01", "red blue metal bare").status() == 201
    expect capture(ben, "A1", "2027-03-02", "red blue metal bare").text_at("error") == "future_date"
    expect capture(ben, "A1", "2020-02-01", "red red metal bare").text_at("error") == "other_bands"
    expect capture(ben, "A2", "2020-02-01", "bare bare bare bare").text_at("error") == "no_bands"
    expect capture(ben, "a1", "2020-02-01", "red blue metal bare").text_at("field") == "bird"
    for bands in ["red ? metal bare", "red blue metal", "red blue metal mauve"] {
      expect capture(ben, "A2", "2020-02-01", bands).status() == 400
    }

    expect ben.get("/birds").int_at("birds.size") == 1
  })
}

test "a bander is told when a combination is already in use" {
  with_server(() => {
    ben = recruit("ben", :bander)
    expect capture(ben, "A1", "2020-02-01", "red blue metal bare").json_at("same_bands_as") == "[]"
    expect capture(ben, "A2", "2020-02-01", "red blue metal bare").json_at("same_bands_as")
      == `["A1"]`
  })
}

test "a dead bird can't be caught until its death is withdrawn" {
  with_server(() => {
    ben = recruit("ben", :bander)
    _ = capture(ben, "A1", "2020-02-01", "red blue metal bare")
    expect report_death(ben, "A1", "2020-01-31").status() == 409
    expect report_death(ben, "A1", "2030-01-01").status() == 400
    expect report_death(ben, "A1", "2020-06-01").text_at("died_on") == "2020-06-01"
    expect capture(ben, "A1", "2021-02-01", "red blue metal bare").status() == 409
    expect ben.delete("/birds/A1/death").status() == 204
    expect capture(ben, "A1", "2021-02-01", "red blue metal bare").status() == 201
  })
}

test "captures of one bird that are posted at once are all kept" {
  with_server(() => {
    ben = recruit("ben", :bander)
    _ = simulate(
      only: [],
      () => tasks.map_index(3, i => capture(ben, "A1", "202{i}-02-01", "red blue metal bare")),
    )
    expect ben.get("/birds/A1").int_at("caught_on.size") == 3
  })
}

// Makes one person in each role, and some records, for the next two tests.
fn set_up_team(name: Str) -> Customer {
  rosemary = log_in("rosemary")
  bander = recruit("{name}-bander", :bander)
  observer = recruit("{name}-observer", :observer)
  visitor = recruit("{name}-visitor", :visitor)
  _ = set_season(rosemary, "2020", "2020-01-01", "2020-04-30")
  _ = capture(bander, name.upper_ascii(), "2020-02-01", "red blue metal bare")

  Customer {
    people: [rosemary, bander, observer, visitor],
    refused: [
      (visitor, "/* except /join /login /logout /healthz"),
      (observer, "POST PUT DELETE /* except /join /login /logout"),
      (observer, "/team/*"),
      (bander, "PUT DELETE /seasons/*"),
      (bander, "/team/*"),
    ],
  }
}

test "each route refuses the roles that it isn't for" {
  set_time_limit(5m)
  access_test.run(with_server, set_up_team, [:shared("/*")])
}

test "no sequence of requests breaks a rule or causes a panic" (seed: request_search.Seed) {
  request_search.run(with_server, seed, set_up_team)
}
