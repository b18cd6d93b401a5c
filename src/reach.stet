// Checks for `State.rules` that a stop which left the itinerary really is out of the van's reach.
// The planner's road search proposes where a day's drive can end, and that's checked here against
// the stored roads, so a mistake in it can't excuse a lost visit.
import time { Date }
import ./atlas { Atlas }
import ./audit
import ./calendar
import ./promises
import ./road { Minutes, Road }
import ./state { State }
import ./tour { Stop, Tour }

pub fn is_todays_stop_cut_off(before: State, after: State, today: Date) -> Bool {
  claim if result { promises.is_cut_off(before, after, today) }

  tour = after.tour else return false
  planned = before.stops.get(today) else return false
  start = audit.night_before(after, tour, today) else return false
  starts = Set.of([copy start])
  not within_a_day(after, tour, RoadMap(after, tour), today, starts).has(planned.village)
}

// Follows every way that the van could go from tonight's stop, making the visits that were kept.
pub fn blocks_only_unreachable(before: State, after: State, today: Date) -> Bool {
  claim if result { promises.only_unreachable_dropped(before, after, today) }

  tour = after.tour else return false
  first = max(calendar.next_day(today), tour.first_day)
  start = audit.night_before(after, tour, first) else return false
  (map, dates) = (RoadMap(after, tour), first.through(tour.last_day))

  worked = after.days_worked(calendar.previous_day(first))
  var places = Places { possible: Map(), after_dropped: Map() }
  places.possible[start] = worked
  for done, date in dates {
    invariant every plan: List<Stop> {
      if promises.is_alternative(before, after, tour, dates, start, worked, plan, done) {
        places.has(
          promises.place_after(start, plan, done),
          promises.worked_after(worked, plan, done),
          promises.makes_dropped_visit(before, after, dates, plan, done),
        )
      }
    }

    spec last_night = places
    places = places.next(before, after, tour, map, date)
    prove every plan: List<Stop> {
      if promises.is_alternative(before, after, tour, dates, start, worked, plan, done + 1) {
        places.has(
          promises.place_after(start, plan, done + 1),
          promises.worked_after(worked, plan, done + 1),
          promises.makes_dropped_visit(before, after, dates, plan, done + 1),
        )
      }
    } by {
      spec from = promises.place_after(start, plan, done)
      spec in_a_row = promises.worked_after(worked, plan, done)
      spec has_made = promises.makes_dropped_visit(before, after, dates, plan, done)
      prove promises.is_alternative(before, after, tour, dates, start, worked, plan, done)
      prove last_night.has(from, in_a_row, has_made)
      prove promises.is_possible_day(before, after, tour, date, from, in_a_row, plan[done])
      spec fewest = last_night.possible.get(from) else 0
      prove promises.is_possible_day(before, after, tour, date, from, fewest, plan[done])
      spec fewest_if_made = last_night.after_dropped.get(from) else 0
      prove not has_made
        or promises.is_possible_day(before, after, tour, date, from, fewest_if_made, plan[done])
      prove promises.makes_dropped_visit(before, after, dates, plan, done + 1)
        == (has_made or promises.makes_dropped_on(before, after, date, plan[done]))
    }
  }

  prove every plan: List<Stop> {
    if promises.is_alternative(before, after, tour, dates, start, worked, plan, dates.size)
        and promises.makes_dropped_visit(before, after, dates, plan, dates.size) {
      places.after_dropped.has(promises.place_after(start, plan, dates.size))
    }
  }

  places.after_dropped.is_empty()
}

// Each village where the van could spend a night, with a count of days that's no more than the crew
// would then have worked in a row.
type Nights = Map<Text, Size>

spec fn has_night(nights: Nights, village: Str, worked: Int) -> Bool {
  nights.get(village) is some(fewest) and fewest <= worked
}

fn add_nights(edit nights: Nights, villages: Set<Text>, worked: Size) {
  claim every id in villages { has_night(nights, id, worked) }
  claim every id, fewest in old nights { has_night(nights, id, fewest) }

  for id in villages { nights[id] = min(worked, nights.get(id) else worked) }
}

// Where the van could spend a night, and where it could if it had made a visit that was dropped.
data Places { possible: Nights, after_dropped: Nights }

spec fn Places.has(self, village: Str, worked: Int, has_made_dropped: Bool) -> Bool {
  has_night(@possible, village, worked)
    and (has_night(@after_dropped, village, worked) or not has_made_dropped)
}

// Each day that's possible after one of the `starts` has its night in `ends`.
spec fn leads_to(
  before: State,
  after: State,
  tour: Tour,
  date: Date,
  starts: Nights,
  ends: Nights,
) -> Bool {
  every stop: Stop {
    every from, worked in starts {
      if promises.is_possible_day(before, after, tour, date, from, worked, stop) {
        has_night(ends, stop.village, if promises.is_work(stop) { worked + 1 } else { 0 })
      }
    }
  }
}

fn Places.next(self, before: State, after: State, tour: Tour, map: RoadMap, date: Date) -> Places {
  proved require map.has_roads_of(after)
  claim leads_to(before, after, tour, date, @possible, result.possible)
  claim leads_to(before, after, tour, date, @after_dropped, result.after_dropped)
  claim every stop: Stop {
    every from, worked in @possible {
      if promises.is_possible_day(before, after, tour, date, from, worked, stop)
          and promises.makes_dropped_on(before, after, date, stop) {
        has_night(result.after_dropped, stop.village, worked + 1)
      }
    }
  }

  var possible = after_work(after, tour, map, date, @possible)
  var after_dropped = after_work(after, tour, map, date, @after_dropped)
  if before.stops.get(date) is some(was) and was.purpose is :firm {
    if after.is_firm_on(date) {
      possible.retain((id, _) => id == was.village)
      after_dropped.retain((id, _) => id == was.village)
      return Places { possible, after_dropped }
    }

    if audit.is_dropped(before, after, date) and possible.get(was.village) is some(worked) {
      add_nights(edit after_dropped, Set.of([copy was.village]), worked)
    }
  }

  // With no visit to keep, the crew may rest where they are.
  add_nights(edit possible, Set.of(@possible.keys()), 0)
  add_nights(edit after_dropped, Set.of(@after_dropped.keys()), 0)
  Places { possible, after_dropped }
}

// Returns where a working day can end.
fn after_work(state: State, tour: Tour, map: RoadMap, date: Date, starts: Nights) -> Nights {
  proved require map.has_roads_of(state)
  claim every stop: Stop {
    every from, worked in starts {
      if promises.may_work(state, tour, date, worked)
          and promises.is_days_drive(state, date, from, stop, tour.daily_minutes) {
        has_night(result, stop.village, worked + 1)
      }
    }
  }

  var ends = Nights()
  if state.rests.has(date) { return ends }
  counts = Set.of(starts.values())
  for worked in counts {
    invariant every stop: Stop {
      every from, count in starts {
        if not _rest.has(count)
            and promises.may_work(state, tour, date, count)
            and promises.is_days_drive(state, date, from, stop, tour.daily_minutes) {
          has_night(ends, stop.village, count + 1)
        }
      }
    }

    if not tour.allows_work(worked + 1) { continue }

    // Each count takes a road search, so without a limit the days aren't counted.
    counted = if tour.max_work_days is none { 0 } else { worked + 1 }
    equals = Set.of(starts.keys().filter(id => starts.get(id) == worked))
    add_nights(edit ends, within_a_day(state, tour, map, date, equals), counted)
  }

  ends
}

// The roads are read once, as walking their table for each day of a year takes a third of a second.
data RoadMap { atlas: Atlas, roads: List<((Text, Text), Road)> }

fn RoadMap.new(state: State, tour: Tour) -> RoadMap {
  claim result.has_roads_of(state)

  RoadMap { atlas: Atlas(state, tour), roads: state.roads.all().to_list() }
}

spec fn RoadMap.has_roads_of(self, state: State) -> Bool {
  every ends: (Text, Text) {
    if state.roads.row(ends) is some(way) { @roads.has((ends, way)) }
  }
}

// Returns the villages where a day's drive from any of `starts` can end.
fn within_a_day(
  state: State,
  tour: Tour,
  map: RoadMap,
  date: Date,
  starts: Set<Text>,
) -> Set<Text> {
  proved require map.has_roads_of(state)
  claim every stop: Stop {
    every from in starts {
      if promises.is_days_drive(state, date, from, stop, tour.daily_minutes) {
        result.has(stop.village)
      }
    }
  }

  (quickest, limit) = (map.atlas.minutes_from(starts, date), tour.daily_minutes)
  if not starts.all(id => quickest.get(id) == 0) or map.has_shortcut(date, limit, quickest) {
    panic("the road search misses no drive")
  }

  prove every stop: Stop {
    every from in starts {
      if promises.is_days_drive(state, date, from, stop, limit) { quickest.has(stop.village) }
    }
  } by {
    no_route_is_quicker(state, date, limit, quickest, from, stop, stop.route.size - 1)
  }

  Set.of(quickest.keys())
}

// Returns whether an open road leads somewhere sooner than `quickest` says is possible.
fn RoadMap.has_shortcut(self, date: Date, limit: Minutes, quickest: Map<Text, Int>) -> Bool {
  claim result or every (ends, way) in @roads { not is_shortcut(ends, way, date, limit, quickest) }

  @roads.any(((ends, way)) => {
    (one, other) = (quickest.get(ends.0) else limit + 1, quickest.get(ends.1) else limit + 1)
    (one - other).abs() > way.minutes and way.is_open(date)
  })
}

spec fn is_shortcut(
  ends: (Text, Text),
  way: Road,
  date: Date,
  limit: Int,
  quickest: Map<Text, Int>,
) -> Bool {
  difference = minutes_to(ends.0, limit, quickest) - minutes_to(ends.1, limit, quickest)
  max(difference, -difference) > way.minutes and not road.is_closed(way, date)
}

spec fn minutes_to(id: Str, limit: Int, quickest: Map<Text, Int>) -> Int {
  quickest.get(id) else limit + 1
}

spec fn no_shortcut(state: State, date: Date, limit: Int, quickest: Map<Text, Int>) -> Bool {
  every ends: (Text, Text) {
    if state.roads.row(ends) is some(way) { not is_shortcut(ends, way, date, limit, quickest) }
  }
}

proof fn no_route_is_quicker(
  state: State,
  date: Date,
  limit: Int,
  quickest: Map<Text, Int>,
  from: Str,
  stop: Stop,
  hops: Int,
) {
  require no_shortcut(state, date, limit, quickest), quickest.get(from) == 0
  require promises.is_days_drive(state, date, from, stop, limit), 0 <= hops < stop.route.size

  claim minutes_to(stop.route[hops], limit, quickest)
    <= promises.minutes_before(state, stop.route, hops + 1)

  if hops > 0 {
    no_route_is_quicker(state, date, limit, quickest, from, stop, hops - 1)
  }
}
