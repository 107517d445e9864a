// Posting, listing and withdrawing sightings.
import server/scenarios
import ./helpers {
  candidates, capture, log_in, open_seasons, original, recruit, report_death, sight, with_server,
}

with scenarios

test "a partial sighting follows the captures and deaths that are posted after it" {
  with_server(() => {
    (ben, olga) = (recruit("ben", :bander), recruit("olga", :observer))
    posted = sight(olga, "2021-02-01", "red blue metal ?")
    expect posted.status() == 201 and posted.text_at("status") == "unmatched"
    path = "/sightings/{posted.text_at("id")}"

    _ = capture(ben, "A1", "2020-02-01", "red blue metal green")
    expect olga.get(path).text_at("bird") == "A1"

    _ = capture(ben, "A2", "2020-02-01", "red blue metal white")
    shared = olga.get(path)
    expect shared.text_at("status") == "ambiguous" and shared.json_at("bird") == "null"
    expect shared.json_at("candidates") == `["A1","A2"]`

    _ = report_death(ben, "A1", "2020-12-01")
    expect olga.get(path).text_at("bird") == "A2"
  })
}

test "a bird is given up 20 years after its last capture, even if it's known to have died later" {
  with_server(() => {
    rosemary = open_seasons(last_year: 2023)
    expect capture(rosemary, "A", "2000-01-10", original).status() == 201
    expect report_death(rosemary, "A", "2022-04-01").status() == 200
    expect capture(rosemary, "B", "2020-01-10", original).status() == 201
    expect candidates(rosemary, "2020-12-31", original) == ["A", "B"]
    posted = sight(rosemary, "2021-01-01", original)
    expect posted.text_at("bird") == "B"

    expect capture(rosemary, "A", "2001-01-10", original).status() == 201
    expect rosemary.get("/sightings/{posted.text_at("id")}").text_at("status") == "ambiguous"
  })
}

test "a sighting needs a band, and a date that has come" {
  with_server(() => {
    olga = recruit("olga", :observer)
    expect sight(olga, "2021-02-01", "? ? ? ?").text_at("error") == "no_bands"
    expect sight(olga, "2021-02-01", "bare bare ? ?").text_at("error") == "no_bands"
    expect sight(olga, "9999-12-31", "red blue metal ?").text_at("error") == "future_date"
    expect sight(olga, "2021-02-30", "red blue metal ?").text_at("field") == "date"
    expect olga.get("/sightings").int_at("sightings.size") == 0
  })
}

test "sightings are listed latest first, by status and in pages" {
  with_server(() => {
    ben = recruit("ben", :bander)
    _ = capture(ben, "A1", "2020-02-01", "red blue metal green")
    for date in ["2020-03-01", "2020-01-01", "2020-04-01"] { _ = sight(ben, date, "red ? ? ?") }

    first = ben.get("/sightings?status=credited&limit=1")
    expect first.text_at("sightings.0.date") == "2020-04-01"
    expect first.text_at("sightings.0.observer") == "ben"
    second = ben.get("/sightings?status=credited&limit=1&from={first.text_at("next")}")
    expect second.text_at("sightings.0.date") == "2020-03-01" and second.json_at("next") == "null"
  })
}

test "one bird's sightings come in full pages, whatever lies between them" {
  with_server(() => {
    ben = recruit("ben", :bander)
    _ = capture(ben, "A1", "2020-02-01", "red blue metal green")
    _ = capture(ben, "A2", "2020-02-01", "red blue metal white")
    for day in 1..=3 {
      for last in ["white", "green", "?", "pink"] {
        _ = sight(ben, "2020-03-0{day}", "red blue metal {last}")
      }
    }

    first = ben.get("/sightings?bird=A1&status=credited&limit=2")
    expect first.text_at("sightings.0.date") == "2020-03-03"
    expect first.text_at("sightings.1.date") == "2020-03-02"
    second = ben.get("/sightings?bird=A1&status=credited&limit=2&from={first.text_at("next")}")
    expect second.int_at("sightings.size") == 1 and second.json_at("next") == "null"
    expect second.text_at("sightings.0.date") == "2020-03-01"
    expect ben.get("/sightings?bird=A1").int_at("sightings.size") == 6
    expect ben.get("/sightings?bird=").int_at("sightings.size") == 12
  })
}

test "a page of birds or sightings has a limit of 1 to 1,000, and a status has to be a known one" {
  with_server(() => {
    olga = recruit("olga", :observer)
    for path in ["/birds", "/sightings"] {
      statuses = [0, 1, 1_000, 1_001].map(limit => olga.get("{path}?limit={limit}").status())
      expect statuses == [400, 200, 200, 400]
    }

    expect olga.get("/sightings?status=lost").status() == 400
  })
}

test "a sighting is withdrawn by its observer or a coordinator" {
  with_server(() => {
    (ben, olga) = (recruit("ben", :bander), recruit("olga", :observer))
    for client in [olga, log_in("rosemary")] {
      path = "/sightings/{sight(olga, "2021-02-01", "red blue metal ?").text_at("id")}"
      expect ben.delete(path).status() == 403
      expect client.delete(path).status() == 204
      expect olga.get(path).status() == 404
    }
  })
}
