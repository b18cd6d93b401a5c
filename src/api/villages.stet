// The routes for villages.
import error
import json { Json }
import server/http { Request, Response }
import server/verbs { Verbs }
import /src/access { AnyRole, Planner }
import /src/calendar
import /src/map_edits
import /src/state { database }
import /src/village { Fair, Market, NewName, Village, VillageId }
import ./visits { VisitView }

pub fn add_routes(edit router: http.Router<Text>) {
  router.read("GET /villages", list)

  // allow(mass-assignment): the planner sets every field of a village.
  router.write("PUT /villages/:id", put)
  router.write("DELETE /villages/:id", delete)
}

data VillageView is Json {
  id: Text,
  name: Text,
  waiting_days: Int,
  markets: List<Market>,
  fairs: List<Fair>,
}

fn view(id: Str, village: Village) -> VillageView {
  Village { name, waiting_days, markets, fairs } = village
  VillageView { id, name, waiting_days, markets, fairs }
}

data VillageList is Json { villages: List<VillageView> }

fn list(_: AnyRole, request: Request) -> VillageList {
  database.read(request, state => {
    VillageList { villages: state.villages.all().map(row => view(row.key(), row.value())) }
  })
}

fn put(planner: Planner, request: Request, id: Str, village: Village) -> Response {
  _ = error.check_field(
    "id",
    VillageId.of(id),
    "must be 1 to 40 lower-case letters, digits or hyphens",
  )
  _ = error.check_field("name", NewName.of(village.name), "can't be all white space")
  database.write(request, planner.caller, (state, tx) => {
    map_edits.put_village(edit state, id, village, calendar.today(tx.now))
    http.json_of(200, view(id, village))
  })
}

// Like a change to a road, a removal is accepted even if it cuts off firm visits.
data Removed is Json { blocked_visits: List<VisitView> }

fn delete(planner: Planner, request: Request, id: Str) -> Response {
  database.write(request, planner.caller, (state, tx) => {
    today = calendar.today(tx.now)
    map_edits.remove_village(edit state, id, today)
    http.json_of(200, Removed { blocked_visits: visits.blocked(state, today) })
  })
}
