// Generated histories of the whole service. model.tests predicts the answer to each action,
// actions.tests takes it, and checks.tests looks at what it left.
import ./actions { Action, run_history }
import ./model { Day, DrawnReport, last_day, Place, places, Small, Way, ways }

// Joins each village to each other one.
fn every_road(length: Small) -> List<Action> {
  List.filled_by(ways, way => Action.set_road(way, length, none))
}

fn every_waiting_period(days: Small) -> List<Action> {
  List.filled_by(places, place => Action.set_waiting(place, days))
}

fn requests(wanted: [(Place, Day)]) -> List<Action> {
  wanted.map(((place, day)) => Action.book(place, day))
}

// Asks for these places on one day after another.
fn daily_requests(wanted: [Place], first_day: Day) -> List<Action> {
  List.filled_by(wanted.size, i => Action.book(wanted[i], first_day + i))
}

// Any village is a day from any other, and none has to wait, so the tour fills with visits.
fn full_tour(limit: Small, rest: (Day, Place?), wanted: [Place]) -> List<Action> {
  every_road(length: 1)
    + every_waiting_period(days: 0)
    + [:set_limit(limit), :fix_rest(rest.0, rest.1)]
    + daily_requests(wanted, first_day: 2)
}

const closed_today = DrawnReport { days: 0, already_crossed: none, halt_at: none }

test "histories of any actions agree with the model" (actions: [Action; 40]) {
  run_history(actions)
}

// Few requests in a random history are accepted, so these start with as many as fit.
test "histories that start with a busy tour agree with the model" (
  wanted: [Place; 8],
  actions: [Action; 20],
) {
  run_history(daily_requests(wanted, first_day: 2) + actions.map(it => it))
}

test "histories that go on to a second tour agree with the model" (
  base: Place,
  wanted: [Place; 7],
  actions: [Action; 20],
) {
  first_tour: List<Action> = [:change_tour(3, 1), :book(1, 2), :sleep, :sleep, :sleep]
  bookings = daily_requests(wanted, first_day: 5)
  run_history(first_tour + [:new_tour(base, 5, last_day)] + bookings + actions.map(it => it))
}

// Few random actions touch today's route, so these have every road, and stay on one day. A road
// with no report is reopened.
test "many washout reports on one day agree with the model" (
  lengths: [Small; ways],
  wanted: [Place; 4],
  reports: [(Way, DrawnReport?); 16],
) {
  roads = List.filled_by(ways, way => Action.set_road(way, lengths[way], none))
  bookings = daily_requests(wanted, first_day: 3)
  day = List.filled_by(16, i => match reports[i] {
    (way, some(drawn)) => Action.wash_out(way, drawn)
    (way, none) => :reopen(way)
  })

  run_history([Action.change_tour(6, 3)] + roads + bookings + [:sleep, :sleep] + day)
}

// The van may have crossed either road. A planner then deletes some, on that day and the next.
test "deleting roads after a washout agrees with the model" (
  crossed: [(Way, Place?); 2],
  deleted: [Way; 4],
  is_on_tour: Bool,
) {
  var actions = every_road(length: 0)
  if is_on_tour { actions.append([:sleep, :sleep]) }
  for (way, halt_at) in crossed {
    actions.push(:wash_out(way, DrawnReport { days: none, already_crossed: true, halt_at }))
  }

  deletions = deleted.map(way => Action.remove_road(way))
  run_history(actions + deletions + [:sleep] + deletions)
}

// Each report may take today's show off or name its village, and something else happens between.
test "naming one halt after another agrees with the model" (
  rounds: [(Way, Place, Place, Day, Action); 6],
) {
  var actions = every_road(length: 0) + [:sleep, :sleep]
  for (way, halt_at, wanted, day, other) in rounds {
    drawn = DrawnReport { days: 1, already_crossed: true, halt_at }
    actions.append([:wash_out(way, drawn), :reopen(way), :book(wanted, day), other])
  }

  run_history(actions)
}

test "canceling or moving today's visit between two reports agrees with the model" {
  (place, wait) = (each(0..2), each(0..4))
  between = each(Action.cancel(0), :move(0, 4), :move(0, 8), :reopen(0))
  away = DrawnReport { days: 1, already_crossed: true, halt_at: 1 - place }
  run_history([
    :set_waiting(place, wait),
    :book(place, 2),
    :sleep,
    :wash_out(0, away),
    between,
    :wash_out(0, DrawnReport { ..away, halt_at: place }),
  ])
}

// A washout may block the visit, and nothing changes after that. Long waiting periods make halts.
test "days that pass with a visit blocked agree with the model" {
  (place, day, way, days) = (each(1..places), each(2..7), each(0..3), each(0..4))
  periods = every_waiting_period(days: 3)
  washout = Action.wash_out(way, DrawnReport { days, already_crossed: none, halt_at: none })
  run_history(periods + [:book(place, day), washout] + List.filled(8, Action.sleep))
}

// Short waiting periods leave the limit as the main thing in a request's way.
test "histories that start with a busy tour and a limit on work agree with the model" (
  limit: Small,
  wanted: [(Place, Day); 8],
  actions: [Action; 20],
) {
  periods = every_waiting_period(days: 0)
  bookings = requests(wanted)
  run_history(periods + [:set_limit(limit)] + bookings + actions.map(it => it))
}

// Each day's two reports may have the crew drive on a rest day, and then cut their halt off.
test "halts that the crew names under a limit on work agree with the model" (
  limit: Small,
  rest: (Day, Place?),
  wanted: [Place; 8],
  days: [(Way, Place, Way, Action); 5],
) {
  var actions = full_tour(limit, rest, wanted)
  for (one, halt_at, other, action) in days {
    actions.append([
      :sleep,
      :wash_out(one, DrawnReport { ..closed_today, halt_at }),
      :wash_out(other, closed_today),
      action,
    ])
  }

  run_history(actions)
}

// A new limit may leave today past it, and then a report may have today chosen again.
test "choosing today again under a new limit on work agrees with the model" (
  wanted: [(Place, Day); 4],
  days: [(Small, Way, Way); 5],
) {
  var actions = every_road(length: 1) + requests(wanted)
  for (limit, one, other) in days {
    actions.append([:set_limit(0), :sleep, :set_limit(limit)])
    actions.append([:wash_out(one, closed_today), :wash_out(other, closed_today)])
  }

  run_history(actions)
}

// Visits and rests are taken in turn, and then compete as the roads close and open again.
test "fixed rests that compete with visits as roads close agree with the model" (
  limit: Small,
  wanted: [(Place, Day, Place, Day); 4],
  rounds: [(Way, Day, Small, Action); 5],
) {
  var actions = every_waiting_period(days: 0) + [:change_tour(last_day, 1), :set_limit(limit)]
  for (place, day, rest_place, rest_day) in wanted {
    actions.append([:fix_rest(rest_day, rest_place), :book(place, day)])
  }

  for (way, first, days, action) in rounds {
    closed = (first, Day(min(first + days, last_day)))
    actions.append([:set_road(way % 3, 1, closed), action, :set_road(way % 3, 1, none)])
  }

  run_history(actions)
}

// The visits compete for the roads that are left. The road from the base is the last to come back,
// and may bring several with it.
test "visits with different crowds that compete for roads agree with the model" (
  limit: Small,
  rest: (Day, Place?),
  wanted: [Place; 8],
  closed: [Way; 4],
) {
  var actions = full_tour(limit, rest, wanted) + closed.map(way => Action.remove_road(way))
  for way in 0..ways { actions.push(:remove_road(way)) }
  for way in [2, 1, 0] { actions.push(:set_road(way, 1, none)) }
  run_history(actions)
}

test "the day of a visit that the limit on work has blocked agrees with the model" {
  drawn = DrawnReport { ..closed_today, halt_at: 1 }
  run_history([:set_limit(1), :book(0, 3), :sleep, :wash_out(2, drawn), :sleep])
}

// Each round removes a village that may have visits, rests and past shows. A day passes, on which
// today's stop may be chosen again, and then the village is added again with all of its roads.
test "removing villages and adding them again agrees with the model" (
  limit: Small,
  wanted: [(Place, Day, Place, Day); 4],
  rounds: [(Place, Way, DrawnReport, Action, Small); 4],
) {
  roads = every_road(length: 0)
  var actions = roads + [:set_limit(limit)]
  for (place, day, rest_place, rest_day) in wanted {
    actions.append([:book(place, day), :fix_rest(rest_day, rest_place)])
  }

  for (place, way, drawn, action, days) in rounds {
    actions.append([:remove_village(place), :sleep, :wash_out(way, drawn), action])
    actions.append([Action.set_waiting(place, days)] + roads + [:reopen(way)])
  }

  run_history(actions)
}

// Removing 3 blocks what's fixed there for the 3rd. On that day the crew names a halt in 1, or sets
// out for a show in 2, and the road there washes out.
test "cutting off a day whose visit or rest is in a removed village agrees with the model" {
  (halt_at, way) = each<(Place?, Way)>((1, 0), (none, 3))
  run_history([
    :set_road(3, 0, none),
    :set_road(5, 0, none),
    each(Action.book(3, 3), :fix_rest(3, 3)),
    :remove_village(3),
    :book(0, 2),
    :sleep,
    :sleep,
    :wash_out(1, DrawnReport { ..closed_today, halt_at }),
    :wash_out(way, closed_today),
  ])
}
