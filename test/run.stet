// Posts a long study to the built server, kills it, and checks what it serves after a restart.
//
// Each of 40 seasons bands 500 birds. Three fifths of them are never seen again. The rest are
// sighted two seasons later, and half of those in the season between as well, three times in each.
// Every other bird wears only a metal band when it's caught, and is released with its colors.
// Only one season has recaptures, all of birds that it also has sightings of.
import exec
import json { Json }
import settings
import tasks
import web

const first_year = 1980
const season_count = 40
const birds_per_season = 500
const password = "a long password"

const colors: List<Text> = [
  "black", "blue", "brown", "gray", "green", "orange", "pink", "purple", "red", "white", "yellow",
  "metal",
]

// Starts the server, and waits until it says that it's ready.
fn start() -> exec.Child {
  program = settings.program("PROGRAM") else panic("PROGRAM isn't set")
  options = exec.Start {
    output: :pipe,
    overrides: exec.any_environment(),
    settings: [
      exec.EnvVar { name: "COORDINATOR_NAME", value: "rosemary" },
      exec.EnvVar { name: "COORDINATOR_PASSWORD", value: password },
    ],
  }

  :started(server) = exec.start(program, options) else panic("the server didn't start")
  if Exec.stream(server, :output)?.next() is none { panic("the server didn't start") }
  server
}

data Session is Json { token: Text }

fn log_in() -> web.Client {
  url = settings.url("URL") else panic("URL isn't set")
  var api = web.Client { site: web.site(url) }
  login = json.object().put("name", "rosemary").put("password", password).finish()
  token = api.post_json<Session>("/login", login).token
  api.auth = web.bearer_from_secret(copy token, url)
  api
}

fn post_season(api: web.Client, year: Int) {
  days = json.object().put("first_day", "{year}-01-01").put("last_day", "{year}-04-30").finish()
  _ = api.request("/seasons/{year}", web.Request { method: "PUT", body: :json(days) })
}

fn bands_of(number: Int) -> List<Text> {
  List.filled_by(4, place => colors[number / colors.size.pow(place) % colors.size])
}

fn post_bird(api: web.Client, number: Int) {
  year = first_year + number / birds_per_season
  bands = bands_of(number)
  capture = json.object().put("bird", "{number}").put("date", "{year}-02-01")
  metal_only: List<Text> = ["bare", "bare", "metal", "bare"]
  body = if number % 2 == 0 {
    capture.put("bands", bands).finish()
  } else {
    capture.put("bands", metal_only).put("released_with", bands).finish()
  }

  _ = api.post("/captures", :json(body))

  years_sighted: List<Int> = match number % 5 {
    0 => [year + 1, year + 2]
    1 => [year + 2]
    else => []
  }

  for later in years_sighted {
    sighting = json.object().put("date", "{later}-03-01").put("bands", bands).finish()
    for _ in 0..3 { _ = api.post("/sightings", :json(sighting)) }
  }
}

// Catches the 100 birds of 2000 that are sighted in 2001.
fn post_recaptures(api: web.Client) {
  first = (2000 - first_year) * birds_per_season
  for number in first..first + birds_per_season by 5 {
    capture = json.object().put("bird", "{number}").put("date", "2001-02-01")
    _ = api.post("/captures", :json(capture.put("bands", bands_of(number)).finish()))
  }
}

type Survival = Decimal(3)

data SeasonResult is Json {
  population: Int?,
  population_low: Int?,
  population_high: Int?,
  population_from_all_records: Int,
  survival_from_previous: Survival,
}

data Counts { seen: Int, resighted: Int, seen_again: Int, missed: Int }
data Counted is Json { counts: Counts }

data HistoryRow { id: Text, history: Text }
data HistoryTable is Json { birds: List<HistoryRow> }

data Sighting { bird: Text }
data SightingPage is Json { sightings: List<Sighting> }

fn check_results(api: web.Client) {
  // n and R are 800, m and r are 300, and z is 100, so M is 566.7. No bird is recaught.
  expected = SeasonResult {
    population: none,
    population_low: none,
    population_high: none,
    population_from_all_records: 1_511,
    survival_from_previous: 0.531,
  }

  if api.get_json<SeasonResult>("/estimates/2000") != expected { panic("an estimate is wrong") }

  // The next season has the same counts, except that c is 600 and k is 100. So V is 116,667.
  ranged = SeasonResult {
    ..expected,
    population: 3_400,
    population_low: 2_731,
    population_high: 4_069,
  }

  if api.get_json<SeasonResult>("/estimates/2001") != ranged { panic("a range is wrong") }

  // By captures alone, the 100 recaptures are all that it has from before, and none is seen again.
  counts = api.get_json<Counted>("/estimates/2001?records=captures").counts
  if counts != Counts { seen: 600, resighted: 100, seen_again: 0, missed: 0 } {
    panic("a sighting was counted as a capture")
  }

  rows = api.get_json<HistoryTable>("/histories").birds
  if rows.size != season_count * birds_per_season { panic("a bird is lost") }
  if rows[1].history != "101".pad_end(season_count, '0') { panic("a history is wrong") }

  sightings = api.get_json<SightingPage>("/sightings?bird=1").sightings
  if sightings != List.filled(3, Sighting { bird: "1" }) { panic("a bird's sightings are wrong") }

  // Each of these fails unless it's answered within the server's limits on time and memory.
  _ = api.get("/estimates")
  _ = api.get("/histories/1")
  _ = api.get("/birds?limit=1000")
  _ = api.get("/sightings?limit=1000")
  _ = api.get("/sightings?status=unmatched")
}

fn main() {
  var server = start()
  api = log_in()
  for season in 0..season_count { post_season(api, first_year + season) }

  _ = tasks.map_index(
    season_count * birds_per_season,
    max_tasks: 32,
    number => post_bird(api, number),
  )

  post_recaptures(api)
  _ = exec.stop(server, :kill, 0s)
  server = start()
  check_results(api)
  if exec.stop(server, :term, 10s) is not :exited(0) { panic("the server didn't stop cleanly") }
}
