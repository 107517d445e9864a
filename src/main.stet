// A service that builds histories of banded finches, and estimates their population and survival.
// NOTES.md lists the rules that must always hold, and README.md says what checks each of them.

import cores
import settings
import system
import server/auth
import server/config
import server/http
import server/members
import server/saved_state
import ./access { Role }
import ./account_routes
import ./bird_routes
import ./demotion
import ./result_routes
import ./roster { Roster }
import ./season_routes
import ./sighting_routes
import ./state { database }

// Other writers wait for a change, and a roster can have every bird, so only a read may build one.
claim before Roster.new(_) inside saved_state.Database.read { true }

fn add_routes(edit router: http.Router<Text>) {
  account_routes.add_routes(edit router)
  season_routes.add_routes(edit router)
  bird_routes.add_routes(edit router)
  sighting_routes.add_routes(edit router)
  result_routes.add_routes(edit router)
  router.health("/healthz", () => true)
}

fn sign_in(request: http.SignInRequest) -> auth.SignIn<Text> {
  members.identify_caller(request, database.members())
}

fn main() {
  system.private_file_modes()  // so that this machine's other users can't read what it saves
  host = settings.host("HOST") else "127.0.0.1"
  port = settings.port("PORT") else 8080
  min_resightings = settings.int("MIN_RESIGHTINGS", min: 1) else 10
  to_demote = settings.text("DEMOTE")
  analysis = result_routes.Analysis { min_resightings }
  http_config = http.Config { max_body: 65_536, staff_role: Role.coordinator.rank }

  // Check the settings first, since opening the data may upgrade it, and that can't be undone.
  http_config.validate(host)
  with saved_state.Store = database.open(), settings.Given = settings.give(analysis) {
    members.add_admin_from_env(
      "COORDINATOR_NAME",
      "COORDINATOR_PASSWORD",
      database,
      role: Role.coordinator.rank,
    )

    // This comes second, so that it has the last word if both settings name the same person.
    if to_demote is some(names) { demotion.demote(names.split_settings("/")) }

    cores.each(config.core_count(port), _ => {
      http.serve(
        host,
        port,
        http_config,
        sign_in,
        http.coded_errors,
        add_routes,
        store: database.upkeep(),
      )
    })
  }
}
