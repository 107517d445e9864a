// What the scenes share. A scene runs the real server on a simulated network, disk and clock, which
// starts on 2027-03-01. Rosemary is always the first coordinator. Those whom a scene recruits are
// Peter as another coordinator, Ben as a bander, and Olga as an observer.
import json
import server/scenarios { Reply, TestClient, anonymous, as_user }
import ../access { Role }
import ../main
import ../notebook

with scenarios

// ## Starting the server

pub fn with_server(scene: fn()) { with_settings([], scene) }

pub fn with_settings(extra: List<Text>, scene: fn()) {
  scenarios.run(main.main, settings: coordinator_settings("rosemary") + extra, scene)
}

// These add a coordinator, with the password that `log_in` sends.
pub fn coordinator_settings(name: Str) -> List<Text> {
  ["COORDINATOR_NAME={name}", "COORDINATOR_PASSWORD={name} password"]
}

// ## People

// This and `recruit` post a form, while `send_login` and `send_join` post JSON.
pub fn log_in(name: Str) -> TestClient {
  as_user(name)
    .with_login(anonymous().post("/login", "name={name}&password={name}+password", :form))
}

// Signs someone up, and has the coordinator give them a role.
pub fn recruit(name: Str, role: Role) -> TestClient {
  joined = anonymous().post("/join", "name={name}&password={name}+password", :form)
  expect set_role(log_in("rosemary"), name, role).status() == 200
  as_user(name).with_login(joined)
}

pub fn set_role(client: TestClient, name: Str, role: Role) -> Reply {
  client.put("/team/{name}", json.object().put("role", role.name).finish())
}

pub fn send_join(name: Str, password: Str) -> Reply {
  anonymous().post("/join", credentials(name, password))
}

pub fn send_login(name: Str, password: Str) -> Reply {
  anonymous().post("/login", credentials(name, password))
}

fn credentials(name: Str, password: Str) -> Text {
  json.object().put("name", name).put("password", password).finish()
}

pub fn change_password(client: TestClient, old_password: Str, new_password: Str) -> Reply {
  body = json.object().put("old_password", old_password).put("new_password", new_password)
  client.post("/password", body.finish())
}

// ## Posting records

pub fn set_season(client: TestClient, name: Str, first_day: Str, last_day: Str) -> Reply {
  days = json.object().put("first_day", first_day).put("last_day", last_day)
  client.put("/seasons/{name}", days.finish())
}

// Sets a season from January to April of each year from 2020, and returns the coordinator.
pub fn open_seasons(last_year: Int = 2022) -> TestClient {
  rosemary = log_in("rosemary")
  for year in 2020..=last_year {
    expect set_season(rosemary, "{year}", "{year}-01-01", "{year}-04-30").status() == 200
  }

  rosemary
}

pub const original = "red blue metal green"
pub const less_one = "bare blue metal green"
pub const replaced = "white yellow metal green"
pub const metal_only = "bare bare metal bare"

// Takes bands as words, as in "red ? metal bare", where ? is one that couldn't be read.
pub fn bands_in(words: Str) -> List<Text?> {
  words.words().map(word => if word == "?" { none } else { some("{word}") })
}

data CaptureReport is json.Json {
  bird: Text,
  date: Text,
  bands: List<Text?>,
  released_with: List<Text?>?,
  bands_changed: Bool?,
}

pub fn capture(
  client: TestClient,
  bird: Str,
  date: Str,
  bands: Str,
  released_with: Str? = none,
  bands_changed: Bool? = none,
) -> Reply {
  report = CaptureReport {
    bird,
    date,
    bands: bands_in(bands),
    released_with: released_with.map(bands_in),
    bands_changed,
  }

  client.post("/captures", json.encode(report))
}

pub fn sight(client: TestClient, date: Str, bands: Str) -> Reply {
  client.post("/sightings", json.object().put("date", date).put("bands", bands_in(bands)).finish())
}

data DeathReport is json.Json { date: Text, from_capture: Bool? }

pub fn report_death(client: TestClient, bird: Str, date: Str, from_capture: Bool? = none) -> Reply {
  client.put("/birds/{bird}/death", json.encode(DeathReport { date, from_capture }))
}

// ## Studies of many birds

// A different combination for each number, up to 215.
pub fn bands_of(bird: Int) -> Text {
  colors = ["red", "blue", "pink", "gray", "green", "white"]
  "metal {colors[bird / 36]} {colors[bird / 6 % 6]} {colors[bird % 6]}"
}

pub fn capture_each(client: TestClient, first: Int, last: Int, year: Int, day: Str = "01-10") {
  for bird in first..=last {
    expect capture(client, "{bird}", "{year}-{day}", bands_of(bird)).status() == 201
  }
}

// Returns the sightings' ids.
pub fn sight_each(client: TestClient, first: Int, last: Int, year: Int) -> List<Text> {
  var ids = List<Text>()
  for bird in first..=last {
    posted = sight(client, "{year}-03-01", bands_of(bird))
    expect posted.status() == 201
    ids.push(posted.text_at("id"))
  }

  ids
}

pub fn report_deaths(
  client: TestClient,
  first: Int,
  last: Int,
  date: Str,
  from_capture: Bool? = none,
) {
  for bird in first..=last {
    expect report_death(client, "{bird}", date, from_capture).status() == 200
  }
}

// Records five birds, whose histories over three seasons are 111, 101, 110, 100 and 010.
pub fn post_small_study() -> TestClient {
  rosemary = open_seasons()
  for color in ["red", "blue", "pink", "gray"] {
    _ = capture(rosemary, color.upper_ascii(), "2020-02-01", "metal white white {color}")
  }

  _ = capture(rosemary, "GREEN", "2021-02-01", "metal white white green")
  _ = capture(rosemary, "RED", "2021-02-01", "metal white white red")
  for color in ["red", "red", "pink", "?"] {
    _ = sight(rosemary, "2021-03-01", "metal ? white {color}")
  }

  for color in ["red", "blue"] {
    _ = sight(rosemary, "2022-03-01", "metal white white {color}")
  }

  rosemary
}

// ## Reading replies

pub fn expect_error(reply: Reply, status: Int, code: Str) {
  expect reply.status() == status and reply.text_at("error") == code
}

pub fn listed<T: json.Json + Owned>(client: TestClient, path: Str, field: Str) -> List<T> {
  json.decode<List<T>>(client.get(path).json_at(field))
}

// Takes each capture as its date, its bands and those that it was released with.
pub fn expect_bird(client: TestClient, id: Str, bands: Str?, captures: [(Str, Str, Str)]) {
  bird = client.get("/birds/{id}")
  expect bird.json_at("bands") == json.encode(bands.map(bands_in))
  expect bird.json_at("caught_on") == json.encode(captures.map(((date, _, _)) => "{date}"))
  expect bird.int_at("captures.size") == captures.size
  for at, (date, caught_in, released_with) in captures {
    expected = json.object()
      .put("date", date)
      .put("bands", bands_in(caught_in))
      .put("released_with", bands_in(released_with))
    expect bird.json_at("captures.{at}") == expected.finish()
  }
}

pub fn history_of(client: TestClient, id: Str) -> Text {
  rows = listed<notebook.History>(client, "/histories", "birds").filter(row => row.id == id)
  expect rows.size == 1
  rows[0].history
}

// Posts a sighting, and returns its candidates.
pub fn candidates(client: TestClient, date: Str, bands: Str) -> List<Text> {
  found = json.decode<notebook.Resolved>(sight(client, date, bands).body)
  expect found.status == ["unmatched", "credited", "ambiguous"][min(found.candidates.size, 2)]
  found.candidates
}

// Of 100 birds banded in 2020, half are caught in 2021 and 2022, and the rest have died naturally.
pub fn expect_half_survived(client: TestClient) {
  expect client.get("/estimates/2020").int_at("counts.released") == 100
  middle = client.get("/estimates/2021")
  expect middle.text_at("status") == "estimated"
  expect middle.int_at("population") == 50 and middle.int_at("population_from_all_records") == 50
  expect middle.json_at("survival_from_previous") == "0.500"
  bird = client.get("/birds/51")
  expect bird.text_at("died_on") == "2020-04-01" and bird.json_at("died_from_capture") == "false"
}
