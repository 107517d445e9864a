// Starts the server on data that earlier releases wrote. test/old_data/README.md says which.
import server/scenarios { TestClient, kill, start, write_file }
import ../main
import ../notebook
import ./helpers {
  capture, coordinator_settings, expect_bird, expect_half_survived, history_of, less_one, listed,
  log_in, original, report_death,
}

with scenarios

// A scene can't check the real password hashes that are in the data, so this adds David as a
// coordinator, and passes him to the scene.
fn with_old_data(files: [(Str, [u8])], scene: fn(TestClient)) {
  scenarios.run(main.main, autostart: false, () => {
    for (name, bytes) in files { write_file("data/{name}", bytes) }
    start(coordinator_settings("david"))
    scene(log_in("david"))
  })
}

// The study that `expect_half_survived` describes.
const unmarked_deaths = embed "../../test/old_data/unmarked_deaths/"

test "deaths that were stored before there were marks are unmarked" {
  with_old_data(unmarked_deaths, expect_half_survived)
}

// A's captures were posted latest first, B's only capture was withdrawn, and C died from capture.
const fixed_bands = embed "../../test/old_data/fixed_bands/"

test "captures that were stored when bands couldn't change have the bird's bands in both fields" {
  with_old_data(fixed_bands, david => {
    expect_bird(david, "B", none, [])
    expect david.get("/birds/B").text_at("died_on") == "2020-04-01"
    expect capture(david, "B", "2020-01-10", less_one).status() == 201

    for _ in 0..2 {
      expect_bird(david, "A", original, [
        ("2020-01-10", original, original),
        ("2021-01-10", original, original),
      ])
      expect history_of(david, "A") == "1110"
      expect_bird(david, "B", less_one, [("2020-01-10", less_one, less_one)])
      expect david.get("/birds/C").json_at("died_from_capture") == "true"
      kill()
      start([])
    }
  })
}

// A was banded, sighted and died in 2020. B got its combination in 2022, and has a capture in 0023.
// C was banded in 0020, and was sighted and died in the season 0021.
const early_dates = embed "../../test/old_data/early_dates/"

test "early dates that are already stored still count, and can be withdrawn" {
  with_old_data(early_dates, david => {
    [of_c, of_a] =
      listed<notebook.Resolved>(david, "/sightings", "sightings") else panic("it has two")
    expect of_a.status == "ambiguous" and history_of(david, "C") == "10000"

    // Such a bird's other records can still be changed.
    expect capture(david, "B", "2023-01-10", original).status() == 201
    expect report_death(david, "B", "2023-04-01").status() == 200
    expect david.delete("/birds/C/captures/0020-01-10").status() == 204

    for path in [
      "/birds/B/captures/0023-01-10",
      "/birds/C/death",
      "/sightings/{of_c.id}",
      "/seasons/0021",
    ] {
      expect david.delete(path).status() == 204
    }

    expect david.get("/sightings/{of_a.id}").text_at("bird") == "A"
  })
}
