// What an itinerary promises for the days from `today` on, said as plainly as we can. None of this
// runs: each check in audit.stet is proved to pass exactly when its promise here is kept.
import time { Date }
import ./road { Road }
import ./state { State }
import ./tour { Stop, Tour }
import ./village

// `State.rules` is proved to refuse a change to the plan that leaves any of these broken.
pub spec fn are_kept(state: State, today: Date) -> Bool {
  on_the_map(state, today)
    and one_stop_a_day(state, today)
    and drivable(state, today)
    and waiting_periods_kept(state, today)
    and firm_stops_were_asked_for(state, today)
    and crowds_are_estimates(state, today)
    and work_limit_kept(state, today)
    and rest_dates_kept(state, today)
}

pub proof fn kept_by_new_server(today: Date) { claim are_kept(State {}, today) }

// Nothing is checked as the days pass, and nothing has to be.
pub proof fn kept_as_days_pass(state: State, today: Date, later: Date) {
  require are_kept(state, today), today <= later

  claim are_kept(state, later)
}

// The base, both ends of each road and each remaining stop are villages that haven't been removed.
pub spec fn on_the_map(state: State, today: Date) -> Bool {
  (if state.tour is some(tour) { is_village(state, tour.base) })
    and (every ends: (Text, Text) {
      state.roads.row(ends) is none or (is_village(state, ends.0) and is_village(state, ends.1))
    })
    and every date: Date { date < today or stop_is_on_map(state, date) }
}

pub spec fn stop_is_on_map(state: State, date: Date) -> Bool {
  stop = state.stops.row(date) else return true
  is_village(state, stop.village)
}

pub spec fn is_village(state: State, id: Text) -> Bool { state.villages.row(id) is not none }

// As the crew would put it: after today, we're never sent to a village that's gone, or through one.
pub proof fn removed_village_is_avoided(state: State, today: Date, date: Date, removed: Text) {
  require are_kept(state, today), date > today, state.villages.row(removed) is none

  claim if state.stops.row(date) is some(stop) {
    stop.village != removed and not stop.route.has(removed)
  }
}

// Each remaining day of the tour has a stop, and no other day after today has one.
pub spec fn one_stop_a_day(state: State, today: Date) -> Bool {
  tour = state.tour else return every date: Date { state.stops.row(date) is none }
  every date: Date {
    if is_on_tour(tour, date) {
      date < today or state.stops.row(date) is not none
    } else {
      date <= today or state.stops.row(date) is none
    }
  }
}

pub spec fn is_on_tour(tour: Tour, date: Date) -> Bool { tour.first_day <= date <= tour.last_day }

// Each remaining day is one day's drive, from where the van spent the night before.
pub spec fn drivable(state: State, today: Date) -> Bool {
  tour = state.tour else return true
  every date: Date {
    if date >= today and is_on_tour(tour, date) { day_is_drivable(state, tour, date) }
  }
}

pub spec fn day_is_drivable(state: State, tour: Tour, date: Date) -> Bool {
  state.stops.row(date) is some(stop)
    and night_before(state, tour, date) is some(from)
    and is_days_drive(state, date, from, stop, tour.daily_minutes)
}

pub spec fn night_before(state: State, tour: Tour, date: Date) -> Text? {
  if date == tour.first_day { return tour.base }
  state.stops.row(try date.plus_days(-1))?.village
}

// The stop's route leads to it from `from`, over roads that are open on this date. Their times add
// up to the minutes that the crew is told, which are within the daily limit.
pub spec fn is_days_drive(state: State, date: Date, from: Str, stop: Stop, limit: Int) -> Bool {
  stop.route.first() == from
    and stop.route.last() == stop.village
    and (every hop in 1..stop.route.size {
      road_into(state, stop.route, hop) is some(taken) and not road.is_closed(taken, date)
    })
    and stop.minutes == minutes_before(state, stop.route, stop.route.size)
    and stop.minutes <= limit
}

pub spec fn road_into(state: State, route: [Text], hop: Int) -> Road? {
  if 1 <= hop < route.size {
    state.roads.row(road.between(route[hop - 1], route[hop]))
  } else {
    none
  }
}

pub spec fn minutes_before(state: State, route: [Text], end: Int) -> Int {
  range_list(1, end).sum(hop => road_into(state, route, hop)?.minutes else 0)
}

// No remaining show comes within its village's waiting period of any earlier show there, whether
// that was on this tour or another.
pub spec fn waiting_periods_kept(state: State, today: Date) -> Bool {
  every later: Date {
    every earlier: Date {
      if earlier < later and later >= today { not are_too_close(state, earlier, later) }
    }
  }
}

pub spec fn are_too_close(state: State, earlier: Date, later: Date) -> Bool {
  show_on(state, later) is some(id)
    and show_on(state, earlier) == id
    and state.villages.row(id) is some(place)
    and village.is_within(place.waiting_days, earlier, later)
}

// The village that has a show on this date.
pub spec fn show_on(state: State, date: Date) -> Text? {
  stop = try state.stops.row(date)
  if stop.purpose is :firm | :suggested { stop.village } else { none }
}

// Each remaining firm stop is in the village that a distributor asked for on that date.
pub spec fn firm_stops_were_asked_for(state: State, today: Date) -> Bool {
  every date: Date { date < today or is_asked_for_if_firm(state, date) }
}

pub spec fn is_asked_for_if_firm(state: State, date: Date) -> Bool {
  stop = state.stops.row(date) else return true
  stop.purpose is not :firm or any id: Text {
    state.visits.row(id) is some(visit) and visit.date == date and visit.village == stop.village
  }
}

// Each remaining show gives its day's largest estimate, and a halt gives 0. After today, a show is
// suggested only where there's a crowd.
pub spec fn crowds_are_estimates(state: State, today: Date) -> Bool {
  every date: Date { date < today or crowd_is_estimate(state, date, today) }
}

pub spec fn crowd_is_estimate(state: State, date: Date, today: Date) -> Bool {
  stop = state.stops.row(date) else return true
  if stop.purpose is :halt { return stop.audience == 0 }
  state.villages.row(stop.village) is some(place)
    and village.is_largest_estimate(place, date, stop.audience)
    and (stop.audience > 0 or stop.purpose is :firm or date == today)
}

// No day after today makes more working days in a row than the limit, counting today and the days
// gone by.
pub spec fn work_limit_kept(state: State, today: Date) -> Bool {
  limit = state.tour?.max_work_days else return true
  every date: Date { date <= today or days_in_a_row(state, date) <= limit }
}

// After today, the crew doesn't work on a fixed rest's date, even if that rest is blocked.
pub spec fn rest_dates_kept(state: State, today: Date) -> Bool {
  every date: Date {
    date <= today or state.rests.row(date) is none or not works_on(state, date)
  }
}

// The working days in a row that end with this date.
pub spec fn days_in_a_row(state: State, date: Date) -> Int {
  claim result >= 0
  decreases date.day_number() + 719_528  // The earliest date is that long before day 0.

  if not works_on(state, date) { return 0 }
  day_before = date.plus_days(-1) else return 1
  1 + days_in_a_row(state, day_before)
}

pub spec fn works_on(state: State, date: Date) -> Bool {
  state.stops.row(date) is some(stop) and is_work(stop)
}

// It has a show, or its route leaves the village where the van spent the night.
pub spec fn is_work(stop: Stop) -> Bool {
  stop.purpose is :firm | :suggested or stop.route.size != 1
}

// As the crew would put it: if we've worked every day from `first` through a day after today,
// that's no more days than the limit.
pub proof fn no_stretch_is_too_long(state: State, today: Date, first: Date, last: Date) {
  require are_kept(state, today), last > today
  require every date: Date { date < first or date > last or works_on(state, date) }

  claim if state.tour?.max_work_days is some(limit) {
    last.day_number() - first.day_number() < limit
  }

  stretch_is_counted(state, first, last)
}

proof fn stretch_is_counted(state: State, first: Date, last: Date) {
  require every date: Date { date < first or date > last or works_on(state, date) }

  claim days_in_a_row(state, last) > last.day_number() - first.day_number()
  decreases max(last.day_number() - first.day_number(), 0)

  if first < last and last.plus_days(-1) is some(day_before) {
    stretch_is_counted(state, first, day_before)
  }
}

// And on a day that's fixed for a rest, we have no crowd and no road, and sleep where we woke.
pub proof fn fixed_date_is_free(state: State, today: Date, date: Date) {
  require are_kept(state, today), date > today, state.rests.row(date) is not none

  claim if state.tour is some(tour) and state.stops.row(date) is some(stop) {
    stop.audience == 0 and stop.minutes == 0 and night_before(state, tour, date) == stop.village
  }
}

// Each remaining visit that was on the itinerary still is, unless it no longer has that date.
pub spec fn firm_stops_kept(before: State, after: State, today: Date) -> Bool {
  every date: Date { date < today or not is_dropped(before, after, date) }
}

pub spec fn is_dropped(before: State, after: State, date: Date) -> Bool {
  is_firm(before, date)
    and not is_firm(after, date)
    and any id: Text { after.visits.row(id)?.date == date }
}

pub spec fn is_firm(state: State, date: Date) -> Bool { state.stops.row(date)?.purpose == :firm }

// Each remaining rest that was confirmed still is, unless it has been removed.
pub spec fn confirmed_rests_kept(before: State, after: State, today: Date) -> Bool {
  every date: Date {
    if date >= today and is_confirmed_rest(before, date) {
      after.rests.row(date) is none or is_confirmed_rest(after, date)
    }
  }
}

// A rest is fixed for this date, and the crew has the day off, in its village if it names one.
pub spec fn is_confirmed_rest(state: State, date: Date) -> Bool {
  state.rests.row(date) is some(fixed)
    and state.stops.row(date) is some(stop)
    and not is_work(stop)
    and if fixed.village is some(asked) { stop.village == asked }
}

// A visit after today was on the tour, and isn't on the new one.
pub spec fn strands_visit(before: State, new: Tour?, today: Date) -> Bool {
  any id: Text {
    before.visits.row(id) is some(visit)
      and visit.date > today
      and (before.tour is some(was) and is_on_tour(was, visit.date))
      and not (new is some(now) and is_on_tour(now, visit.date))
  }
}

// No day's drive now leads from the night before to the stop that was planned for this date.
pub spec fn is_cut_off(before: State, after: State, date: Date) -> Bool {
  tour = after.tour else return false
  planned = before.stops.row(date) else return false
  start = night_before(after, tour, date) else return false
  every stop: Stop {
    stop.village != planned.village
      or not is_days_drive(after, date, start, stop, tour.daily_minutes)
  }
}

// From tonight's stop, there's no way to make all of the visits that were kept and also one that
// was dropped, wherever the rests that aren't fixed are put.
pub spec fn only_unreachable_dropped(before: State, after: State, today: Date) -> Bool {
  tour = after.tour else return false
  tomorrow = today.plus_days(1) else return false
  first = max(tomorrow, tour.first_day)
  start = night_before(after, tour, first) else return false
  eve = first.plus_days(-1) else return false
  worked = days_in_a_row(after, eve)
  dates = first.through(tour.last_day)
  every plan: List<Stop> {
    not is_alternative(before, after, tour, dates, start, worked, plan, dates.size)
      or not makes_dropped_visit(before, after, dates, plan, dates.size)
  }
}

// `plan` has a stop for each date. Its first `days` can be driven by a crew that has already
// `worked` some days in a row, and make the visits that were kept.
pub spec fn is_alternative(
  before: State,
  after: State,
  tour: Tour,
  dates: [Date],
  start: Str,
  worked: Int,
  plan: [Stop],
  days: Int,
) -> Bool {
  days <= plan.size == dates.size and every i in 0..days {
    is_possible_day(
      before,
      after,
      tour,
      dates[i],
      place_after(start, plan, i),
      worked_after(worked, plan, i),
      plan[i],
    )
  }
}

pub spec fn is_possible_day(
  before: State,
  after: State,
  tour: Tour,
  date: Date,
  from: Str,
  worked: Int,
  stop: Stop,
) -> Bool {
  is_days_drive(after, date, from, stop, tour.daily_minutes)
    and (not is_work(stop) or may_work(after, tour, date, worked))
    and makes_kept_on(before, after, date, stop)
}

pub spec fn may_work(state: State, tour: Tour, date: Date, worked: Int) -> Bool {
  if state.rests.row(date) is not none { return false }
  limit = tour.max_work_days else return true
  worked < limit
}

pub spec fn worked_after(worked: Int, plan: [Stop], days: Int) -> Int {
  claim result >= 0 or worked < 0

  if days <= 0 or days > plan.size { return worked }
  if is_work(plan[days - 1]) { worked_after(worked, plan, days - 1) + 1 } else { 0 }
}

pub spec fn makes_kept_on(before: State, after: State, date: Date, stop: Stop) -> Bool {
  is_kept = is_firm(before, date) and is_firm(after, date)
  not is_kept or makes_visit(before, date, stop)
}

pub spec fn makes_dropped_on(before: State, after: State, date: Date, stop: Stop) -> Bool {
  is_dropped(before, after, date) and makes_visit(before, date, stop)
}

pub spec fn makes_visit(before: State, date: Date, stop: Stop) -> Bool {
  stop.purpose is :firm and before.stops.row(date)?.village == stop.village
}

pub spec fn makes_dropped_visit(
  before: State,
  after: State,
  dates: [Date],
  plan: [Stop],
  days: Int,
) -> Bool {
  days <= plan.size == dates.size
    and any i in 0..days { makes_dropped_on(before, after, dates[i], plan[i]) }
}

pub spec fn place_after(start: Str, plan: [Stop], days: Int) -> Text {
  plan.get(days - 1)?.village else start
}
