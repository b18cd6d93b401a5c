// A planner's changes to villages and roads. Each plans the rest of the tour again.
import error
import time { Date }
import ./planning
import ./refusal { Refusal }
import ./road { Minutes, Road, Seasons }
import ./state { State }
import ./village { Village }
import ./waiting

pub fn put_village(edit state: State, id: Str, village: Village, today: Date) {
  state.villages.put(id, village)
  waiting.check(state, id, today)
  planning.replan(edit state, today)
}

// Its visits and fixed rests stay, as they do when roads are removed, and so are blocked.
pub fn remove_village(edit state: State, id: Str, today: Date) {
  if not state.villages.has(id) { fail Refusal.unknown_village.error() }
  if state.tour?.base == id {
    fail error.conflict("that village is the tour's base", code: "in_use")
  }

  keep_name_on_past_stops(edit state, id, today)
  state.villages.remove(id)
  for ends in state.roads.all().keys().filter(ends => ends.0 == id or ends.1 == id) {
    take_off_map(edit state, ends, today)
  }

  planning.replan(edit state, today)
}

// A stop from before an earlier removal of this id has its name already.
fn keep_name_on_past_stops(edit state: State, id: Str, today: Date) {
  name = state.village(id).name
  for date in state.stops.all().before(today).keys() {
    if state.stops.get(date)?.village == id and not state.former_names.has((date, id)) {
      state.former_names.put((date, id), name)
    }
  }
}

// A road that's washed out stays so.
pub fn put_road(
  edit state: State,
  ends: (Text, Text),
  minutes: Minutes,
  closed: Seasons,
  today: Date,
) {
  if not state.villages.has(ends.0) or not state.villages.has(ends.1) { fail error.not_found() }
  state.roads.put(ends, Road { minutes, closed, washout: state.roads.get(ends)?.washout })
  planning.replan(edit state, today)
}

pub fn remove_road(edit state: State, ends: (Text, Text), today: Date) {
  if not state.roads.has(ends) { fail error.not_found() }
  take_off_map(edit state, ends, today)
  planning.replan(edit state, today)
}

fn take_off_map(edit state: State, ends: (Text, Text), today: Date) {
  // Without its washout, today's route could be planned again from the wrong side of this road.
  if state.stops.has(today) and state.roads.get(ends)?.has_washout_behind(today) == true {
    fail Refusal.needed_today.error()
  }

  state.roads.remove(ends)
}
