// Taking access back with the setting DEMOTE.
import server/scenarios { checkpoint, kill, power_loss, program_is_running, set_disk_fault, start }
import ./helpers {
  coordinator_settings, log_in, post_small_study, recruit, set_role, sight, with_server,
}

with scenarios

test "the operator can remove a coordinator" {
  with_server(() => {
    (rosemary, peter) = (log_in("rosemary"), recruit("peter", :coordinator))
    sighting = "/sightings/{sight(peter, "2021-03-01", "red blue metal ?").text_at("id")}"
    expect set_role(rosemary, "peter", :observer).status() == 403

    start(["DEMOTE=peter"])
    expect peter.get("/seasons").status() == 401
    expect rosemary.get(sighting).text_at("observer") == "peter"
    visitor = log_in("peter")
    expect visitor.get("/seasons").status() == 403

    start(["DEMOTE="])
    expect peter.get("/seasons").status() == 401 and visitor.get("/seasons").status() == 403
    expect set_role(rosemary, "peter", :observer).status() == 200
    expect peter.get("/seasons").status() == 401 and visitor.get("/seasons").status() == 200
  })
}

test "the server doesn't start if there's nobody of that name to demote" {
  with_server(() => {
    kill()
    since = checkpoint()
    start(["DEMOTE=nobody"])
    expect since.exit_codes() == [2] and since.was_logged("nobody")
    expect not program_is_running()
  })
}

test "a coordinator and their spare account are removed together, or not at all" {
  with_server(() => {
    rosemary = log_in("rosemary")
    pair = [recruit("peter", :coordinator), recruit("spare", :coordinator)]
    team = rosemary.get("/team").body
    kill()
    refused = checkpoint()
    start(["DEMOTE=peter/nobody"])
    expect refused.exit_codes() == [2] and refused.was_logged("nobody has the name nobody")
    start(["DEMOTE="])
    for client in [rosemary, pair[0], pair[1]] { expect client.get("/team").body == team }

    for setting in ["DEMOTE=peter/SPARE/peter", "DEMOTE="] {
      start([setting])
      expect pair.all(client => client.get("/seasons").status() == 401)
      expect rosemary.get("/team").int_at("team.size") == 1
      for name in ["peter", "spare"] { expect log_in(name).get("/seasons").status() == 403 }
    }
  })
}

test "the operator is told of every unknown name, and of each demotion once" {
  with_server(() => {
    _ = recruit("peter", :coordinator)
    kill()
    since = checkpoint()
    start(["DEMOTE=ann/peter/bob/ann/"])
    expect since.exit_codes() == [2] and not since.was_logged("is now a visitor")
    expect since.was_logged(`nobody has the name ann or the name bob or the name ""`)

    start(["DEMOTE=peter/PETER/peter"])
    expect since.log_lines().count(line => line.contains("is now a visitor")) == 1
  })
}

test "the only coordinator can be removed, and replaced under a new name" {
  with_server(() => {
    study = post_small_study().get("/estimates").body
    for setting in ["DEMOTE=rosemary", "DEMOTE="] {
      start([setting])
      expect log_in("rosemary").get("/seasons").status() == 403
    }

    start(coordinator_settings("david"))
    david = log_in("david")
    expect david.get("/team").json_at("team") == `[{"name":"david","role":"coordinator"}]`
    expect david.get("/estimates").body == study
  })
}

test "a demotion wins over COORDINATOR_NAME, and finds a name in any case or form" {
  (name, typed) = each(("david", "David"), ("david@example.org", "david@example.org"))
  with_server(() => {
    start(coordinator_settings(name) + ["DEMOTE={typed}"])
    expect log_in(name).get("/seasons").status() == 403
    expect set_role(log_in("rosemary"), name, :observer).status() == 200
  })
}

test "whatever fails, a server that's told to demote someone never serves them" {
  with_server(() => {
    peter = recruit("peter", :coordinator)
    reply = simulate(() => {
      start(["DEMOTE=peter"])
      peter.get("/team")
    })

    expect reply.end is not :status(200)
    power_loss()
    start(["DEMOTE="])
    expect peter.get("/team").status() == 401 and log_in("peter").get("/team").status() == 403
  })
}

test "wherever the disk fails, a start demotes everyone that it names, or nobody" {
  syncs = each(0..=20)
  with_server(() => {
    pair = [recruit("peter", :coordinator), recruit("spare", :coordinator)]
    kill()
    set_disk_fault(:error_after(syncs), optional: true)
    since = checkpoint()
    start(["DEMOTE=peter/spare"])
    had_started = program_is_running()
    expect since.exit_codes() == if had_started { [] } else { [1] }
    power_loss()
    set_disk_fault(:ok)
    start(["DEMOTE="])

    statuses = pair.map(client => client.get("/team").status())
    expect statuses == [401, 401] or (statuses == [200, 200] and not had_started)
    if syncs == 20 { expect had_started }  // So every sync of a start has had its turn to fail.
  })
}
