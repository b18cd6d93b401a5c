// The routes for fixed rests.
import json { Json }
import time { Date }
import server/http { Request, Response }
import server/verbs { Verbs }
import /src/access { Crew, Planner }
import /src/calendar
import /src/rests
import /src/state { database, State }
import /src/tour { FixedRest }

pub fn add_routes(edit router: http.Router<Text>) {
  router.read("GET /rests", list)
  router.write("PUT /rests/:date", put)
  router.write("DELETE /rests/:date", delete)
}

type Status = confirmed | blocked

data RestView is Json { date: Date, village: Text?, status: Status }

fn view(state: State, date: Date, fixed: FixedRest) -> RestView {
  status: Status = if state.rests_as_asked_on(date) { :confirmed } else { :blocked }
  RestView { date, village: fixed.village, status }
}

data RestList is Json { rests: List<RestView> }

fn list(_: Crew, request: Request) -> RestList {
  today = calendar.today(Clock.now())
  database.read(request, state => {
    RestList {
      rests: state.rests.all().from(today).map(row => view(state, row.key(), row.value())),
    }
  })
}

data NewRest is Json { village: Text? }

fn put(planner: Planner, request: Request, date: Date, new: NewRest) -> Response {
  database.write(request, planner.caller, (state, tx) => {
    wanted = FixedRest { village: new.village }
    rests.fix(edit state, date, wanted, calendar.today(tx.now))
    http.json_of(200, view(state, date, wanted))
  })
}

fn delete(planner: Planner, request: Request, date: Date) -> Response {
  database.write(request, planner.caller, (state, tx) => {
    rests.remove(edit state, date, calendar.today(tx.now))
    http.empty(204)
  })
}
