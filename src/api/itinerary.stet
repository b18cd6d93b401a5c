// The routes for the tour and its itinerary.
import error
import json { Json }
import time { Date }
import server/http { Request, Response }
import server/verbs { Verbs }
import /src/access { AnyRole, Crew, Planner }
import /src/calendar
import /src/road { Minutes }
import /src/state { database, State }
import /src/tour { max_days, Stop, Tour, WorkDays }
import /src/tour_edits
import ./visits { VisitView }

pub fn add_routes(edit router: http.Router<Text>) {
  router.read("GET /tour", show_tour)
  router.write("PUT /tour", put_tour)
  router.read("GET /itinerary", show_itinerary)
}

data TourBody is Json {
  base: Text,
  first_day: Date,
  last_day: Date,
  daily_minutes: Minutes,
  max_work_days: WorkDays?,
}

fn show_tour(_: AnyRole, request: Request) -> TourBody {
  Tour { base, first_day, last_day, daily_minutes, max_work_days } =
    database.read(request, state => error.found(state.tour))
  TourBody { base, first_day, last_day, daily_minutes, max_work_days }
}

fn put_tour(planner: Planner, request: Request, body: TourBody) -> Response {
  TourBody { base, first_day, last_day, daily_minutes, max_work_days } = body
  database.write(request, planner.caller, (state, tx) => {
    tour_edits.set(
      edit state,
      Tour { base, first_day, last_day, daily_minutes, max_work_days },
      calendar.today(tx.now),
    )
    http.json_of(200, body)
  })
}

data StopView is Json {
  date: Date,
  village: Text,
  name: Text,
  purpose: Text,
  rest: Bool,
  audience: Int,
  route: List<Text>,
  minutes: Int,
}

fn view_stop(state: State, date: Date, stop: Stop) -> StopView {
  Stop { village, purpose, audience, route, minutes } = stop
  StopView {
    date,
    village,
    name: state.name_on(date) else panic("a removed village leaves its name on its stops"),
    purpose: purpose.name,
    rest: stop.is_rest(),
    audience,
    route,
    minutes,
  }
}

data Itinerary is Json { today: Date, stops: List<StopView>, blocked_visits: List<VisitView> }
data Since is http.Query { from: Date? }

// One reply has room for today and all that's planned after it.
fn show_itinerary(_: Crew, request: Request, since: Since) -> Itinerary {
  today = calendar.today(Clock.now())
  database.read(request, state => {
    rows = state.stops.all().from(since.from else today).limit(max_days + 1)
    Itinerary {
      today,
      stops: rows.map(row => view_stop(state, row.key(), row.value())),
      blocked_visits: visits.blocked(state, today),
    }
  })
}
