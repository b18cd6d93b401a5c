// Checks for `State.rules` that a stop which left the itinerary really is out of the van's reach.
// The planner's road search proposes where a day's drive can end, and that's checked here against
// the stored roads, so a mistake in it can't excuse a lost visit.
import time { Date }
import ./atlas { Atlas }
import ./audit
import ./calendar
import ./promises
import ./road { Minutes, Road }
import ./state { State }
import ./tour { Stop, Tour }

pub fn is_todays_stop_cut_off(before: State, after: State, today: Date) -> Bool {
  claim if result { promises.is_cut_off(before, after, today) }

  tour = after.tour else return false
  planned = before.stops.get(today) else return false
  start = audit.night_before(after, tour, today) else return false
  starts = Set.of([copy start])
  not within_a_day(after, tour, RoadMap(after, tour), today, starts).has(planned.village)
}

// Follows every way that the van could go from tonight's stop, making the visits that were kept.
pub fn blocks_only_unreachable(before: State, after: State, today: Date) -> Bool {
  claim if result { promises.only_unreachable_dropped(before, after, today) }

  tour = after.tour else return false
  first = max(calendar.next_day(today), tour.first_day)
  start = audit.night_before(after, tour, first) else return false
  (map, dates) = (RoadMap(after, tour), first.through(tour.last_day))

  var places = Places { possible: Set.of([copy start]), after_dropped: Set() }
  for done, date in dates {
    invariant every plan: List<Stop> {
      if promises.is_alternative(before, after, tour, dates, start, plan, done) {
        places.has(
          promises.place_after(start, plan, done),
          promises.makes_dropped_visit(before, after, dates, plan, done),
        )
      }
    }

    spec last_night = places
    places = places.next(before, after, tour, map, date)
    prove every plan: List<Stop> {
      if promises.is_alternative(before, after, tour, dates, start, plan, done + 1) {
        places.has(
          promises.place_after(start, plan, done + 1),
          promises.makes_dropped_visit(before, after, dates, plan, done + 1),
        )
      }
    } by {
      spec from = promises.place_after(start, plan, done)
      spec has_made = promises.makes_dropped_visit(before, after, dates, plan, done)
      prove promises.is_alternative(before, after, tour, dates, start, plan, done)
      prove last_night.has(from, has_made)
      prove promises.is_days_drive(after, date, from, plan[done], tour.daily_minutes)
      prove promises.place_after(start, plan, done + 1) == plan[done].village
      prove promises.makes_dropped_visit(before, after, dates, plan, done + 1)
        == (has_made or promises.makes_dropped_on(before, after, date, plan[done]))
    }
  }

  places.after_dropped.is_empty()
}

// Where the van could spend a night, and where it could if it had made a visit that was dropped.
data Places { possible: Set<Text>, after_dropped: Set<Text> }

spec fn Places.has(self, village: Str, has_made_dropped: Bool) -> Bool {
  @possible.has(village) and (@after_dropped.has(village) or not has_made_dropped)
}

fn Places.next(self, before: State, after: State, tour: Tour, map: RoadMap, date: Date) -> Places {
  proved require map.has_roads_of(after)
  claim every stop: Stop {
    every from in @possible {
      if promises.is_days_drive(after, date, from, stop, tour.daily_minutes)
          and promises.makes_kept_on(before, after, date, stop) {
        result.has(
          stop.village,
          @after_dropped.has(from) or promises.makes_dropped_on(before, after, date, stop),
        )
      }
    }
  }

  var possible = within_a_day(after, tour, map, date, @possible)
  var after_dropped = within_a_day(after, tour, map, date, @after_dropped)
  if before.stops.get(date) is some(was) and was.purpose is :firm {
    if after.is_firm_on(date) {
      possible.retain(id => id == was.village)
      after_dropped.retain(id => id == was.village)
    } else if audit.is_dropped(before, after, date) and possible.has(was.village) {
      after_dropped.add(was.village)
    }
  }

  Places { possible, after_dropped }
}

// The roads are read once, as walking their table for each day of a year takes a third of a second.
data RoadMap { atlas: Atlas, roads: List<((Text, Text), Road)> }

fn RoadMap.new(state: State, tour: Tour) -> RoadMap {
  claim result.has_roads_of(state)

  RoadMap { atlas: Atlas(state, tour), roads: state.roads.all().to_list() }
}

spec fn RoadMap.has_roads_of(self, state: State) -> Bool {
  every ends: (Text, Text) {
    if state.roads.row(ends) is some(way) { @roads.has((ends, way)) }
  }
}

// Returns the villages where a day's drive from any of `starts` can end.
fn within_a_day(
  state: State,
  tour: Tour,
  map: RoadMap,
  date: Date,
  starts: Set<Text>,
) -> Set<Text> {
  proved require map.has_roads_of(state)
  claim every stop: Stop {
    every from in starts {
      if promises.is_days_drive(state, date, from, stop, tour.daily_minutes) {
        result.has(stop.village)
      }
    }
  }

  if starts.is_empty() { return Set() }
  (quickest, limit) = (map.atlas.minutes_from(starts, date), tour.daily_minutes)
  if not starts.all(id => quickest.get(id) == 0) or map.has_shortcut(date, limit, quickest) {
    panic("the road search misses no drive")
  }

  prove every stop: Stop {
    every from in starts {
      if promises.is_days_drive(state, date, from, stop, limit) { quickest.has(stop.village) }
    }
  } by {
    no_route_is_quicker(state, date, limit, quickest, from, stop, stop.route.size - 1)
  }

  Set.of(quickest.keys())
}

// Returns whether an open road leads somewhere sooner than `quickest` says is possible.
fn RoadMap.has_shortcut(self, date: Date, limit: Minutes, quickest: Map<Text, Int>) -> Bool {
  claim result or every (ends, way) in @roads { not is_shortcut(ends, way, date, limit, quickest) }

  @roads.any(((ends, way)) => {
    (one, other) = (quickest.get(ends.0) else limit + 1, quickest.get(ends.1) else limit + 1)
    (one - other).abs() > way.minutes and way.is_open(date)
  })
}

spec fn is_shortcut(
  ends: (Text, Text),
  way: Road,
  date: Date,
  limit: Int,
  quickest: Map<Text, Int>,
) -> Bool {
  difference = minutes_to(ends.0, limit, quickest) - minutes_to(ends.1, limit, quickest)
  max(difference, -difference) > way.minutes and not road.is_closed(way, date)
}

spec fn minutes_to(id: Str, limit: Int, quickest: Map<Text, Int>) -> Int {
  quickest.get(id) else limit + 1
}

spec fn no_shortcut(state: State, date: Date, limit: Int, quickest: Map<Text, Int>) -> Bool {
  every ends: (Text, Text) {
    if state.roads.row(ends) is some(way) { not is_shortcut(ends, way, date, limit, quickest) }
  }
}

proof fn no_route_is_quicker(
  state: State,
  date: Date,
  limit: Int,
  quickest: Map<Text, Int>,
  from: Str,
  stop: Stop,
  hops: Int,
) {
  require no_shortcut(state, date, limit, quickest), quickest.get(from) == 0
  require promises.is_days_drive(state, date, from, stop, limit), 0 <= hops < stop.route.size

  claim minutes_to(stop.route[hops], limit, quickest)
    <= promises.minutes_before(state, stop.route, hops + 1)

  if hops > 0 {
    no_route_is_quicker(state, date, limit, quickest, from, stop, hops - 1)
  }
}
