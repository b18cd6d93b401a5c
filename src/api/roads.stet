// The routes for roads and washouts. A path names a road by its two villages, in either order.
import error
import json { Json }
import time { Date }
import server/http { Request, Response }
import server/verbs { Verbs }
import /src/access { Crew, Planner }
import /src/calendar { Season }
import /src/map_edits
import /src/road { Minutes, Road, Seasons }
import /src/state { database, State }
import /src/washouts { Report }
import ./visits { VisitView }

pub fn add_routes(edit router: http.Router<Text>) {
  router.read("GET /roads", list)
  router.write("PUT /roads/:one/:other", put)
  router.write("DELETE /roads/:one/:other", delete)
  router.write("PUT /roads/:one/:other/washout", report_washout)
  router.write("DELETE /roads/:one/:other/washout", reopen)
}

data WashoutView is Json { from: Date, through: Date? }

data RoadView is Json {
  between: List<Text>,
  minutes: Int,
  closed: List<Season>,
  washout: WashoutView?,
}

fn view(ends: (Text, Text), stored: Road) -> RoadView {
  washout = stored.washout.map(found => WashoutView { from: found.from, through: found.through })
  RoadView { between: [ends.0, ends.1], minutes: stored.minutes, closed: stored.closed, washout }
}

data RoadList is Json { roads: List<RoadView> }

fn list(_: Crew, request: Request) -> RoadList {
  database.read(request, state => {
    RoadList { roads: state.roads.all().map(row => view(row.key(), row.value())) }
  })
}

// A change to a road is accepted even if it cuts off firm visits, so its reply lists them.
data Changed is Json { road: RoadView?, blocked_visits: List<VisitView> }

fn changed(state: State, ends: (Text, Text), today: Date) -> Response {
  shown = state.roads.get(ends).map(stored => view(ends, stored))
  http.json_of(200, Changed { road: shown, blocked_visits: visits.blocked(state, today) })
}

data NewRoad is Json { minutes: Minutes, closed: Seasons = [] }

fn put(planner: Planner, request: Request, one: Str, other: Str, new: NewRoad) -> Response {
  error.check(one != other, "a road has to join two different villages")
  database.write(request, planner.caller, (state, tx) => {
    (ends, today) = (road.between(one, other), calendar.today(tx.now))
    map_edits.put_road(edit state, ends, new.minutes, new.closed, today)
    changed(state, ends, today)
  })
}

fn delete(planner: Planner, request: Request, one: Str, other: Str) -> Response {
  database.write(request, planner.caller, (state, tx) => {
    (ends, today) = (road.between(one, other), calendar.today(tx.now))
    map_edits.remove_road(edit state, ends, today)
    changed(state, ends, today)
  })
}

fn report_washout(crew: Crew, request: Request, one: Str, other: Str, report: Report) -> Response {
  database.write(request, crew.caller, (state, tx) => {
    (ends, today) = (road.between(one, other), calendar.today(tx.now))
    washouts.report(edit state, ends, report, tx.new_id(), today)
    changed(state, ends, today)
  })
}

fn reopen(crew: Crew, request: Request, one: Str, other: Str) -> Response {
  database.write(request, crew.caller, (state, tx) => {
    (ends, today) = (road.between(one, other), calendar.today(tx.now))
    washouts.reopen(edit state, ends, today)
    changed(state, ends, today)
  })
}
