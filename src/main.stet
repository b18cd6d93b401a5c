// A service that books a demonstration van into villages, and plans its tour. NOTES.md lists the
// rules that must always hold, and `State.rules` in state.stet enforces them on every change.

import cores
import settings
import system
import server/auth
import server/config
import server/http
import server/members
import server/saved_state
import ./access { Role }
import ./api/accounts
import ./api/itinerary
import ./api/roads
import ./api/villages
import ./api/visits
import ./state { database }

fn add_routes(edit router: http.Router<Text>) {
  accounts.add_routes(edit router)

  // These plan the tour again, which takes a few seconds on the slowest map.
  router.with(http.Options { cpu: 30s }, group => {
    villages.add_routes(edit group)
    roads.add_routes(edit group)
    itinerary.add_routes(edit group)
    visits.add_routes(edit group)
  })

  router.health("/healthz", () => true)
}

fn sign_in(request: http.SignInRequest) -> auth.SignIn<Text> {
  members.identify_caller(request, database.members())
}

// HOSTS lists the names that the server answers to, and DATA is the folder for its data.
fn main() {
  system.private_file_modes()  // so that this machine's other users can't read what it saves
  host = settings.host("HOST") else "127.0.0.1"
  port = settings.port("PORT") else 8080
  http_config = http.Config {
    max_body: 65_536,
    logged_params: ["id", "one", "other"],
    staff_role: Role.planner.rank,
  }

  // Check the settings first, since opening the data may upgrade it, and that can't be undone.
  http_config.validate(host)
  with saved_state.Store = database.open() {
    members.add_admin_from_env(
      "PLANNER_NAME",
      "PLANNER_PASSWORD",
      database,
      role: Role.planner.rank,
    )
    cores.each(config.core_count(port), _ => {
      http.serve(
        host,
        port,
        http_config,
        sign_in,
        http.coded_errors,
        add_routes,
        store: database.upkeep(),
      )
    })
  }
}
