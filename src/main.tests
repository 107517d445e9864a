// These tests run the real server on a simulated network, disk and clock, which starts on
// 2027-03-01.
import json
import tasks
import server/scenarios { Reply, TestClient, anonymous, as_user, kill, start }

with scenarios

fn with_server(scene: fn()) {
  coordinator = ["COORDINATOR_NAME=rosemary", "COORDINATOR_PASSWORD=rosemary password"]
  scenarios.run(main, settings: coordinator, scene)
}

fn log_in(name: Str) -> TestClient {
  as_user(name)
    .with_login(anonymous().post("/login", "name={name}&password={name}+password", :form))
}

fn set_season(client: TestClient, name: Str, first_day: Str, last_day: Str) -> Reply {
  days = json.object().put("first_day", first_day).put("last_day", last_day)
  client.put("/seasons/{name}", days.finish())
}

test "seasons may touch, but not share a day" {
  with_server(() => {
    rosemary = log_in("rosemary")
    expect set_season(rosemary, "wet", "2020-01-01", "2020-04-30").status() == 200
    kill()
    start([])
    expect set_season(rosemary, "dry", "2020-04-30", "2020-12-31").status() == 409
    expect set_season(rosemary, "dry", "2019-01-01", "2020-12-31").status() == 409
    expect set_season(rosemary, "dry", "2020-12-31", "2020-05-01").status() == 400
    expect set_season(rosemary, "dry", "2020-05-01", "2020-12-31").status() == 200
    expect set_season(rosemary, "wet", "2020-02-01", "2020-04-30").status() == 200
  })
}

test "when two seasons ask for the same days at once, only one gets them" {
  with_server(() => {
    rosemary = log_in("rosemary")
    statuses = simulate(only: [], () => tasks.map_index(2, i => {
      set_season(rosemary, "season-{i}", "2020-01-01", "2020-04-30").status()
    }))

    expect statuses.sorted() == [200, 409]
  })
}
