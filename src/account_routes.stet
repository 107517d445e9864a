// Signing up, logging in and out, changing a password, and giving people their roles.
import error
import json { Json }
import server/account
import server/http { Anyone, NoLimit, Request, Response, SignedIn }
import server/members
import server/verbs { Verbs }
import ./access { Coordinator, Role }
import ./state { database }

pub fn add_routes(edit router: http.Router<Text>) {
  router.write("POST /logout", log_out)
  router.read("GET /team", list_team)
  router.write("PUT /team/:name", set_role)

  // These hash a password, so they get a longer time limit.
  router.with(members.slow, group => {
    group.write("POST /join", join)
    group.write("POST /login", log_in)
    group.write("POST /password", change_password)
  })
}

// server/members limits the rate of these two itself.
fn join(_: Anyone<NoLimit>, request: Request) -> Response {
  // This service sends no mail, so an address would stay unconfirmed, and `set_role` wouldn't find
  // it.
  name = account.text_in(request, "name")
  error.check(not name.has('@'), "a name can't have an @", code: "bad_name")
  members.sign_up_by_name(request, database)
}

fn log_in(_: Anyone<NoLimit>, request: Request) -> Response {
  members.log_in_by_name(request, database)
}

fn log_out(caller: SignedIn<Text>, request: Request) -> Response {
  members.log_out(request, caller, database)
}

// server/members ends the caller's sessions, and adds the new one's token to the response.
fn change_password(caller: SignedIn<Text>, request: Request) -> Response {
  old_password = account.password_in(request, "old_password")
  new_password = account.password_in(request, "new_password")
  members.new_password(request, caller, old_password, new_password, database, (_, member) => {
    member.to_response()
  })
}

data Teammate is Json { name: Text, role: Role }
data Team is Json { team: List<Teammate> }

fn list_team(_: Coordinator) -> Team {
  everyone = database.members().list().items
  team = everyone.filter(member => member.role > Role.visitor.rank)
  Team { team: team.map(member => Teammate { name: member.name, role: Role.of_rank(member.role) }) }
}

data NewRole is Json { role: Role }

fn set_role(caller: Coordinator, request: Request, name: Str, new: NewRole) -> Response {
  database.write(request, caller, (_, tx) => {
    member = error.found(tx.members.by_name(name))
    members.set_role(edit tx, member.id, new.role.rank, members.as_staff(caller), database)
    http.json_of(200, Teammate { name: member.name, role: new.role })
  })
}
