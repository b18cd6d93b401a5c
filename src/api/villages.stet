// The routes for villages.
import error
import json { Json }
import server/http { Request, Response }
import server/verbs { Verbs }
import /src/access { AnyRole, Planner }
import /src/calendar
import /src/map_edits
import /src/state { database }
import /src/village { Fair, Market, Village, VillageId }

pub fn add_routes(edit router: http.Router<Text>) {
  router.read("GET /villages", list)

  // allow(mass-assignment): the planner sets every field of a village.
  router.write("PUT /villages/:id", put)
}

data VillageView is Json {
  id: Text,
  name: Text,
  waiting_days: Int,
  markets: List<Market>,
  fairs: List<Fair>,
}

fn view(id: Str, village: Village) -> VillageView {
  Village { name, waiting_days, markets, fairs } = village
  VillageView { id, name, waiting_days, markets, fairs }
}

data VillageList is Json { villages: List<VillageView> }

fn list(_: AnyRole, request: Request) -> VillageList {
  database.read(request, state => {
    VillageList { villages: state.villages.all().map(row => view(row.key(), row.value())) }
  })
}

fn put(planner: Planner, request: Request, id: Str, village: Village) -> Response {
  _ = error.check_field(
    "id",
    VillageId.of(id),
    "must be 1 to 40 lower-case letters, digits or hyphens",
  )
  database.write(request, planner.caller, (state, tx) => {
    map_edits.put_village(edit state, id, village, calendar.today(tx.now))
    http.json_of(200, view(id, village))
  })
}
