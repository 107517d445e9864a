// Setting, listing and removing seasons.
import tasks
import server/scenarios { kill, start }
import ./helpers { log_in, set_season, with_server }

with scenarios

test "seasons may touch, but not share a day" {
  with_server(() => {
    rosemary = log_in("rosemary")
    expect set_season(rosemary, "wet", "2020-01-01", "2020-04-30").status() == 200
    kill()
    start([])
    expect set_season(rosemary, "dry", "2020-04-30", "2020-12-31").status() == 409
    expect set_season(rosemary, "dry", "2019-01-01", "2020-12-31").status() == 409
    expect set_season(rosemary, "dry", "2020-12-31", "2020-05-01").status() == 400
    expect set_season(rosemary, "dry", "2020-05-01", "2020-12-31").status() == 200
    expect set_season(rosemary, "wet", "2020-02-01", "2020-04-30").status() == 200
  })
}

test "when two seasons ask for the same days at once, only one gets them" {
  with_server(() => {
    rosemary = log_in("rosemary")
    statuses = simulate(only: [], () => tasks.map_index(2, i => {
      set_season(rosemary, "season-{i}", "2020-01-01", "2020-04-30").status()
    }))

    expect statuses.sorted() == [200, 409]
  })
}

test "seasons are listed by date, whatever their names" {
  with_server(() => {
    rosemary = log_in("rosemary")
    _ = set_season(rosemary, "dry", "2020-05-01", "2020-12-31")
    _ = set_season(rosemary, "wet", "2020-01-01", "2020-04-30")
    expect rosemary.get("/seasons").text_at("seasons.0.name") == "wet"
    expect rosemary.delete("/seasons/wet").status() == 204
    expect rosemary.delete("/seasons/wet").status() == 404
    expect rosemary.get("/seasons").int_at("seasons.size") == 1
  })
}

test "a season's name that's too long is refused with the limit" {
  name = each("x".repeat(65), "é".repeat(33)).percent_encode()
  with_server(() => {
    rosemary = log_in("rosemary")
    refused = set_season(rosemary, name, "2024-01-01", "2024-04-30")
    expect refused.status() == 400 and refused.text_at("message").contains("64")
    expect rosemary.delete("/seasons/{name}").status() == 404
    expect rosemary.get("/estimates/{name}").status() == 404
    expect set_season(rosemary, "x".repeat(64), "2024-01-01", "2024-04-30").status() == 200
  })
}

test "a season of any name is either made and then found, or refused with 400" {
  letter = each("x", " ", "é", "鳥", "🐦")
  with_server(() => {
    rosemary = log_in("rosemary")
    for bytes in [4, 63, 64, 65, 66, 68, 256, 600] {
      name = letter.repeat(bytes / letter.size)
      in_path = name.percent_encode()
      statuses = [
        set_season(rosemary, in_path, "2024-01-01", "2024-04-30").status(),
        rosemary.get("/estimates/{in_path}").status(),
        rosemary.delete("/seasons/{in_path}").status(),
      ]
      expect statuses == if name.size <= 64 { [200, 200, 204] } else { [400, 404, 404] }
    }
  })
}
