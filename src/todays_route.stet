// Keeps today's route in step with the map, without changing where it ends.
import time { Date }
import ./atlas { Atlas }
import ./road
import ./state { State }
import ./tour { Stop, Tour }

// Finds a route to today's stop on the roads as they now are. Returns false if that stop is cut
// off.
pub fn update(edit state: State, atlas: Atlas, tour: Tour, today: Date) -> Bool {
  if not tour.includes(today) { return true }
  stop = state.stops.get(today) else panic("each day of a tour has a stop")
  from = atlas.find(state.start_of(tour, today)) else return false
  to = atlas.find(stop.village) else return false

  // Another route would start from last night's village, which the van may not get back to.
  rerouted = if state.has_washout_behind(today) {
    by_same_route(state, tour, today, stop)
  } else {
    atlas.stop(today, from, to, stop.purpose)
  }

  state.stops.put(today, rerouted else return false)
  true
}

// Brings a stop's driving time and crowd up to date. Returns none if its route no longer fits.
fn by_same_route(state: State, tour: Tour, date: Date, stop: Stop) -> Stop? {
  var minutes = 0
  for hop in 1..stop.route.size {
    taken = try state.roads.get(road.between(stop.route[hop - 1], stop.route[hop]))
    minutes += taken.minutes
    if not taken.is_open(date) or minutes > tour.daily_minutes { return none }
  }

  audience = if stop.has_show() { state.village(stop.village).audience_on(date) } else { 0 }
  Stop { ..stop, minutes, audience }
}
