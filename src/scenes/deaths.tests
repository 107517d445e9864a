// Reporting and withdrawing deaths. estimates.tests has what they do to the estimates.
import tasks
import server/scenarios
import ./helpers { capture, recruit, report_death, sight, with_server }

with scenarios

test "a dead bird can't be caught until its death is withdrawn" {
  with_server(() => {
    ben = recruit("ben", :bander)
    _ = capture(ben, "A1", "2020-02-01", "red blue metal bare")
    expect report_death(ben, "A1", "2020-01-31").status() == 409
    expect report_death(ben, "A1", "2030-01-01").status() == 400
    expect report_death(ben, "A1", "2020-06-01").text_at("died_on") == "2020-06-01"
    expect capture(ben, "A1", "2021-02-01", "red blue metal bare").status() == 409
    expect ben.delete("/birds/A1/death").status() == 204
    expect capture(ben, "A1", "2021-02-01", "red blue metal bare").status() == 201
  })
}

test "a death's mark is replaced by the next report, and withdrawn with the death" {
  with_server(() => {
    ben = recruit("ben", :bander)
    banded = capture(ben, "A1", "2020-02-01", "red blue metal bare")
    expect banded.json_at("bird.died_from_capture") == "false"
    for mark in [none, some(true), none, some(true), some(false), some(true)] {
      expect report_death(ben, "A1", "2020-02-01", mark).json_at("died_from_capture")
        == "{mark else false}"
    }

    for mark in [`"yes"`, `"false"`, "0", "null"] {
      body = `{"date":"2020-02-02","from_capture":MARK}`.replace("MARK", mark)
      expect ben.put("/birds/A1/death", body).status() == 400
    }

    expect report_death(ben, "A1", "2020-01-31").status() == 409
    expect capture(ben, "A1", "2020-02-02", "red blue metal bare").status() == 409
    expect ben.get("/birds/A1").json_at("died_from_capture") == "true"

    expect ben.delete("/birds/A1/death").status() == 204
    expect ben.get("/birds/A1").json_at("died_from_capture") == "false"
  })
}

test "a death outlasts the correction of its bird's only capture" {
  with_server(() => {
    ben = recruit("ben", :bander)
    _ = capture(ben, "5110", "2025-02-10", "red blue metal green")
    _ = report_death(ben, "5110", "2025-06-01")
    expect ben.delete("/birds/5110/captures/2025-02-10").status() == 204
    expect sight(ben, "2025-03-01", "red blue metal green").text_at("status") == "unmatched"

    // The mistake may have been in the bands as well as the date.
    bands = each("red blue metal green", "red blue metal white")
    expect capture(ben, "5110", "2025-02-11", bands).json_at("bird.died_on") == `"2025-06-01"`
    expect sight(ben, "2025-03-01", bands).text_at("bird") == "5110"
    expect sight(ben, "2026-03-01", bands).text_at("status") == "unmatched"
  })
}

test "a bird with only a death on record goes when that's withdrawn" {
  with_server(() => {
    ben = recruit("ben", :bander)
    _ = capture(ben, "5110", "2025-02-10", "red blue metal green")
    _ = report_death(ben, "5110", "2025-06-01")
    _ = ben.delete("/birds/5110/captures/2025-02-10")
    expect ben.get("/birds/5110").json_at("caught_on") == "[]"
    expect ben.get("/sightings?bird=5110").json_at("sightings") == "[]"
    expect capture(ben, "5110", "2025-06-02", "red blue metal green").status() == 409
    expect ben.delete("/birds/5110/death").status() == 204
    expect ben.get("/birds/5110").status() == 404
  })
}

test "a withdrawn capture's bands aren't kept by the bird's death" {
  with_server(() => {
    ben = recruit("ben", :bander)
    _ = capture(ben, "5110", "2025-02-10", "red blue metal green")
    _ = report_death(ben, "5110", "2025-06-01")
    _ = ben.delete("/birds/5110/captures/2025-02-10")
    true_wearer = capture(ben, "5101", "2025-02-10", "red blue metal green")
    expect true_wearer.json_at("same_bands_as") == "[]"
    expect ben.get("/birds/5110").json_at("bands") == "null"
  })
}

test "of a death and a later capture that are posted at once, just one is kept" {
  with_server(() => {
    ben = recruit("ben", :bander)
    _ = capture(ben, "A1", "2020-02-01", "red blue metal bare")
    statuses = simulate(only: [], () => tasks.map_index(2, i => {
      if i == 0 { return report_death(ben, "A1", "2020-06-01").status() }
      capture(ben, "A1", "2021-02-01", "red blue metal bare").status()
    }))

    bird = ben.get("/birds/A1")
    kept = (bird.json_at("died_on"), bird.int_at("caught_on.size"))
    if statuses == [200, 409] {
      expect kept == (`"2020-06-01"`, 1)
    } else {
      expect statuses == [409, 201] and kept == ("null", 2)
    }
  })
}
