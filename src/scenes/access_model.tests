// Gives and takes back access in drawn orders. After each step, every token that was ever issued
// has to work just as a plain model says.
import server/scenarios { Reply, TestClient, as_user, checkpoint, kill, power_loss, start }
import ../access { Role }
import ../main
import ./helpers { change_password, send_join, send_login, set_role }

with scenarios

// Rosemary is the first coordinator, and the others join.
type Person = rosemary | peter | olga

// Everyone begins with the first. /join would refuse the last.
table Password | text: Str {
  first        | "the first password"
  second       | "the second password"
  short        | "short"
}

// None is a name that nobody has.
type Names = List<Person?> where it.size <= 4

// A number picks one of the tokens that have been issued, whether or not it still works.
type Step =
  | log_in(Person, Password)
  | change_password(u8, from: Password, to: Password)
  | log_out(u8)
  | set_role(u8, Person, Role)
  | demote(Names)
  | name_as_coordinator(Person)
  | power_cut

type Steps = List<Step> where it.size <= 16

data Token { holder: Person, client: TestClient, works: Bool = true }

data Model {
  roles: Map<Person, Role> = Map(),
  passwords: Map<Person, Password> = Map(),
  tokens: List<Token> = [],
}

fn Model.role_of(self, person: Person) -> Role { @roles.get(person) else :visitor }

fn Model.password_of(self, person: Person) -> Password { @passwords.get(person) else :first }

fn Model.keep_token(edit self, holder: Person, reply: Reply) {
  @tokens.push(Token { holder, client: as_user(holder.name).with_login(reply) })
}

fn Model.end_sessions(edit self, person: Person) {
  for edit token in @tokens {
    if token.holder == person { token.works = false }
  }
}

// The status of a request that needs this role.
fn Model.status_for(self, token: Token, needed: Role) -> Int {
  if not token.works { 401 } else if @role_of(token.holder).rank < needed.rank { 403 } else { 200 }
}

table change_status(is_signed_in: Bool, knows_old: Bool, new: Password) -> Int {
  false | _     | _      => 401
  _     | _     | :short => 400
  _     | false | _      => 403
  _     | _     | _      => 200
}

fn take_step(edit model: Model, step: Step) {
  match step {
    :log_in(person, password) => {
      reply = send_login(person.name, password.text)
      expect reply.status() == if password == model.password_of(person) { 200 } else { 401 }
      if reply.status() == 200 { model.keep_token(person, reply) }
    }
    :change_password(pick, from, to) => {
      token = model.tokens[Int(pick) % model.tokens.size]
      reply = change_password(token.client, from.text, to.text)
      expect reply.status()
        == change_status(token.works, from == model.password_of(token.holder), to)
      if reply.status() == 200 {
        model.passwords[token.holder] = to
        model.end_sessions(token.holder)
        model.keep_token(token.holder, reply)
      }
    }
    :log_out(pick) => {
      edit token = model.tokens[Int(pick) % model.tokens.size]
      expect token.client.post("/logout", "").status() == if token.works { 204 } else { 401 }
      token.works = false
    }
    :set_role(pick, person, role) => {
      token = model.tokens[Int(pick) % model.tokens.size]
      var expected = model.status_for(token, :coordinator)
      if expected == 200 and model.role_of(person) is :coordinator { expected = 403 }
      expect set_role(token.client, person.name, role).status() == expected
      if expected == 200 { model.roles[person] = role }
    }
    :demote(names) => {
      kill()
      since = checkpoint()
      start(["DEMOTE={names.map(person => person?.name else "nobody").join("/")}"])
      if names.has(none) {
        expect since.exit_codes() == [2]
        return start(["DEMOTE="])
      }

      expect since.exit_codes() == []
      for person in names.filter_map(person => person) {
        model.roles[person] = :visitor
        model.end_sessions(person)
      }
    }
    :name_as_coordinator(person) => start(["DEMOTE=", "COORDINATOR_NAME={person.name}"])
    :power_cut => {
      power_loss()
      start(["DEMOTE="])
    }
  }
}

fn check_steps(steps: [Step]) {
  settings: List<Text> = ["COORDINATOR_NAME=rosemary", "COORDINATOR_PASSWORD={Password.first.text}"]
  scenarios.run(main.main, settings: settings, () => {
    var model = Model {}
    model.roles[:rosemary] = :coordinator
    take_step(edit model, :log_in(:rosemary, :first))
    for person in [Person.peter, Person.olga] {
      model.keep_token(person, send_join(person.name, Password.first.text))
    }

    take_step(edit model, :set_role(0, :peter, :coordinator))
    for step in steps {
      take_step(edit model, step)
      for token in model.tokens {
        expect token.client.get("/seasons").status() == model.status_for(token, :observer)
        expect token.client.get("/team").status() == model.status_for(token, :coordinator)
      }
    }
  })
}

test "access that has been taken back stays gone, and nobody else's goes with it" (steps: Steps) {
  set_time_limit(120s)
  check_steps(steps)
}

// Drawn steps seldom name several people at once.
test "DEMOTE demotes everyone that it names, or nobody, whatever their order or repeats" {
  choices: List<Person?> = [:rosemary, :peter, :olga, none]
  check_steps([:demote([each(choices), each(choices), each(choices)]), :power_cut])
}
