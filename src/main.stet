// A service that books a demonstration van into villages, and plans its tour. NOTES.md lists the
// rules that must always hold, and rules.stet enforces them on every change.

import cores
import settings
import system
import server/auth
import server/config
import server/http
import server/jobs
import server/members
import server/rules
import server/saved_state { Tx }
import ./access { Role }
import ./api/accounts
import ./api/itinerary
import ./api/rests
import ./api/roads
import ./api/villages
import ./api/visits
import ./calendar
import ./planning
import ./state { database, State }
import ./upgrades

// Planning the tour takes a few seconds on the slowest map.
const planning_cpu = 30s

fn add_routes(edit router: http.Router<Text>) {
  accounts.add_routes(edit router)

  router.with(http.Options { cpu: planning_cpu }, group => {
    villages.add_routes(edit group)
    roads.add_routes(edit group)
    itinerary.add_routes(edit group)
    visits.add_routes(edit group)
    rests.add_routes(edit group)
  })

  router.background(() => jobs.daily(database, "catch up", calendar.india(), bring_up_to_date))
  router.health("/healthz", () => true)
}

// This runs at each start and at midnight, so an upgrade that couldn't be saved is tried again.
fn bring_up_to_date(edit state: State, edit tx: Tx) {
  today = calendar.today(tx.now)
  planning.catch_up(edit state, today)
  upgrades.mend(edit state, today)
}

fn sign_in(request: http.SignInRequest) -> auth.SignIn<Text> {
  members.identify_caller(request, database.members())
}

// HOSTS lists the names that the server answers to, and DATA is the folder for its data.
fn main() {
  system.private_file_modes()  // so that this machine's other users can't read what it saves
  host = settings.host("HOST") else "127.0.0.1"
  port = settings.port("PORT") else 8080
  http_config = http.Config {
    max_body: 65_536,
    logged_params: ["id", "one", "other", "date"],
    max_background_slice: planning_cpu,
    staff_role: Role.planner.rank,
  }

  // Check the settings first, since opening the data may upgrade it, and that can't be undone.
  http_config.validate(host)
  with saved_state.Store = database.open() {
    members.add_admin_from_env(
      "PLANNER_NAME",
      "PLANNER_PASSWORD",
      database,
      role: Role.planner.rank,
    )

    // Days may have passed while the server was stopped. A full disk mustn't keep it from starting.
    database.change(rules.no_caller(), bring_up_to_date) catch e {
      Log.line("couldn't bring the itinerary up to date: {e}")
    }

    cores.each(config.core_count(port), _ => {
      http.serve(
        host,
        port,
        http_config,
        sign_in,
        http.coded_errors,
        add_routes,
        store: database.upkeep(),
      )
    })
  }
}
