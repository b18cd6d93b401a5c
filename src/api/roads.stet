// The routes for roads. A path names a road by its two villages, in either order.
import error
import json { Json }
import server/http { Request, Response }
import server/verbs { Verbs }
import /src/access { Crew, Planner }
import /src/calendar { Season }
import /src/planning
import /src/road { Minutes, Road, Seasons }
import /src/state { database }

pub fn add_routes(edit router: http.Router<Text>) {
  router.read("GET /roads", list)
  router.write("PUT /roads/:one/:other", put)
  router.write("DELETE /roads/:one/:other", delete)
}

data RoadView is Json { between: List<Text>, minutes: Int, closed: List<Season> }

fn view(ends: (Text, Text), stored: Road) -> RoadView {
  RoadView { between: [ends.0, ends.1], minutes: stored.minutes, closed: stored.closed }
}

data RoadList is Json { roads: List<RoadView> }

fn list(_: Crew, request: Request) -> RoadList {
  database.read(request, state => {
    RoadList { roads: state.roads.all().map(row => view(row.key(), row.value())) }
  })
}

data NewRoad is Json { minutes: Minutes, closed: Seasons = [] }

fn put(planner: Planner, request: Request, one: Str, other: Str, new: NewRoad) -> Response {
  error.check(one != other, "a road has to join two different villages")
  database.write(request, planner.caller, (state, tx) => {
    if not state.villages.has(one) or not state.villages.has(other) { fail error.not_found() }
    ends = road.between(one, other)
    entered = Road { minutes: new.minutes, closed: new.closed }
    state.roads.put(ends, entered)
    planning.replan(edit state, calendar.today(tx.now))
    http.json_of(200, view(ends, entered))
  })
}

fn delete(planner: Planner, request: Request, one: Str, other: Str) -> Response {
  database.write(request, planner.caller, (state, tx) => {
    ends = road.between(one, other)
    if not state.roads.has(ends) { fail error.not_found() }
    state.roads.remove(ends)
    planning.replan(edit state, calendar.today(tx.now))
    http.empty(204)
  })
}
