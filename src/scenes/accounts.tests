// Joining, roles and passwords.
import tasks
import server/scenarios { anonymous, as_user, count_writes_containing, kill, power_loss, start }
import ./helpers {
  capture, change_password, expect_error, log_in, recruit, send_join, send_login, set_role,
  with_server,
}

with scenarios

// ## Joining and roles

test "nobody joins under an email address, which couldn't be given a role" {
  with_server(() => {
    joined = send_join("ann@example.org", "a long password")
    expect_error(joined, 400, "bad_name")
  })
}

test "the study is open only to those whom a coordinator has given a role" {
  with_server(() => {
    (rosemary, olga) = (log_in("rosemary"), recruit("olga", :observer))
    expect anonymous().get("/seasons").status() == 401
    expect olga.get("/seasons").status() == 200
    expect set_role(olga, "olga", :bander).status() == 403
    expect rosemary.get("/team").json_at("team.1") == `{"name":"olga","role":"observer"}`

    expect set_role(rosemary, "olga", :visitor).status() == 200
    expect olga.get("/seasons").status() == 403
    expect rosemary.get("/team").int_at("team.size") == 1
  })
}

test "a coordinator can't change their own role or another coordinator's" {
  with_server(() => {
    peter = recruit("peter", :coordinator)
    for name in ["peter", "rosemary"] {
      expect set_role(peter, name, :visitor).text_at("error") == "outranked"
    }

    expect peter.get("/team").int_at("team.size") == 2
  })
}

test "a capture that races with its bander's demotion is kept or refused" {
  with_server(() => {
    (rosemary, ben) = (log_in("rosemary"), recruit("ben", :bander))
    statuses = simulate(only: [], () => tasks.map_index(2, i => {
      if i == 0 { return set_role(rosemary, "ben", :observer).status() }

      capture(ben, "A1", "2020-02-01", "red blue metal bare").status()
    }))

    is_kept = rosemary.get("/birds/A1").status() == 200
    expect statuses == [200, if is_kept { 201 } else { 403 }]
  })
}

// ## Changing a password

test "a new password ends every session, and begins one" {
  with_server(() => {
    earlier = [recruit("olga", :observer), log_in("olga"), log_in("olga")]
    expect change_password(earlier[1], "a wrong password", "a better password").status() == 403
    expect change_password(earlier[1], "olga password", "short").status() == 400
    expect earlier.all(client => client.get("/seasons").status() == 200)

    changed = change_password(earlier[1], "olga password", "a better password")
    expect changed.status() == 200
    olga = as_user("olga").with_login(changed, token_at: "token")
    for _ in 0..2 {
      expect earlier.all(client => client.get("/seasons").status() == 401)
      expect olga.get("/seasons").status() == 200
      expect capture(olga, "A1", "2020-02-01", "red blue metal bare").status() == 403
      expect send_login("olga", "olga password").status() == 401
      expect send_login("olga", "a better password").status() == 200
      kill()
      start([])
    }
  })
}

test "a new password is refused just as it would be on joining" {
  password = each("", "7 chars", "8 chars!", "password", "ééééééé", "olga", "xy".repeat(2_049))
  with_server(() => {
    olga = recruit("olga", :visitor)
    expected = if password == "8 chars!" { 200 } else { 400 }
    expect send_join("ann", password).status() == expected
    expect change_password(olga, "olga password", password).status() == expected
  })
}

test "no password is changed without the old one" {
  with_server(() => {
    olga = recruit("olga", :observer)
    wrong = each("", "short", "rosemary password", "xy".repeat(2_049))
    expect change_password(olga, wrong, "a better password").status() == 403
    expect olga.post("/password", `{"new_password":"a better password"}`).status() == 400
    expect olga.get("/seasons").status() == 200
    expect send_login("olga", "olga password").status() == 200
  })
}

test "a thief who races with a change of password doesn't share the account afterward" {
  with_server(() => {
    (olga, thief) = (recruit("olga", :observer), log_in("olga"))
    [owners, thiefs, login] = simulate(only: [], () => tasks.map_index(3, i => match i {
      0 => change_password(olga, "olga password", "olga's new password")
      1 => change_password(thief, "olga password", "the thief's password")
      else => send_login("olga", "olga password")
    })) else panic("there were three")

    expect (owners.status() == 200) != (thiefs.status() == 200)
    for (reply, password) in [(owners, "olga's new password"), (thiefs, "the thief's password")] {
      expect (send_login("olga", password).status() == 200) == (reply.status() == 200)
    }

    expect olga.get("/seasons").status() == 401 and thief.get("/seasons").status() == 401
    if login.status() == 200 {
      expect as_user("olga").with_login(login).get("/seasons").status() == 401
    }
  })
}

test "whatever fails, a password and its sessions change together" {
  with_server(() => {
    olga = recruit("olga", :observer)
    reply = simulate(() => change_password(olga, "olga password", "a better password"))
    power_loss()
    start([])

    is_changed = send_login("olga", "a better password").status() == 200
    expect is_changed or reply.end is not :status(200)
    old_status = if is_changed { 401 } else { 200 }
    expect olga.get("/seasons").status() == old_status
    expect send_login("olga", "olga password").status() == old_status
  })
}

test "a repeated login doesn't get past a change of password, and no secret is stored" {
  with_server(() => {
    olga = recruit("olga", :observer).with_header("idempotency-key", "change")
    thief = anonymous().with_header("idempotency-key", "login")
    login = `{"name":"olga","password":"olga password"}`
    expect thief.post("/login", login).status() == 200

    token = change_password(olga, "olga password", "a better password").text_at("token")
    expect thief.post("/login", login).status() == 401
    expect change_password(olga, "olga password", "a better password").status() == 401
    for secret in [token, "a better password"] { expect count_writes_containing(secret) == 0 }
  })
}
