// Checks the saved itinerary for `State.rules`. These use none of the planning code, so that a
// mistake there can't be repeated here. Days that have passed aren't checked, since the roads and
// the waiting periods may have changed since.
//
// The walks here skip dates by hand, as the claims aren't proved if one is narrowed with `from`.
import time { Date }
import ./calendar
import ./promises
import ./road
import ./state { State }
import ./tour { Stop, Tour }

pub fn is_on_map(state: State, today: Date) -> Bool {
  claim result == promises.on_the_map(state, today)

  if state.tour is some(tour) and not state.villages.has(tour.base) { return false }
  state.roads.all().keys().all(ends => state.villages.has(ends.0) and state.villages.has(ends.1))
    and state.stops.all().keys().all(date => date < today or stops_on_map(state, date))
}

fn stops_on_map(state: State, date: Date) -> Bool {
  claim result == promises.stop_is_on_map(state, date)

  stop = state.stops.get(date) else return true
  state.villages.has(stop.village)
}

pub fn has_one_stop_a_day(state: State, today: Date) -> Bool {
  claim result == promises.one_stop_a_day(state, today)

  tour = state.tour else return state.stops.size() == 0
  tour.days_from(today).all(date => state.stops.has(date))
    and state.stops.all().keys().all(date => date <= today or tour.includes(date))
}

pub fn is_drivable(state: State, today: Date) -> Bool {
  claim result == promises.drivable(state, today)

  tour = state.tour else return true
  tour.days_from(today).all(date => is_day_drivable(state, tour, date))
}

fn is_day_drivable(state: State, tour: Tour, date: Date) -> Bool {
  claim result == promises.day_is_drivable(state, tour, date)

  stop = state.stops.get(date) else return false
  from = night_before(state, tour, date) else return false
  can_drive(state, date, from, stop, tour.daily_minutes)
}

pub fn night_before(state: State, tour: Tour, date: Date) -> Text? {
  claim result == promises.night_before(state, tour, date)

  if date == tour.first_day { return tour.base }
  state.stops.get(calendar.previous_day(date))?.village
}

fn can_drive(state: State, date: Date, from: Str, stop: Stop, daily_minutes: Int) -> Bool {
  claim result == promises.is_days_drive(state, date, from, stop, daily_minutes)

  if stop.route.first() != from or stop.route.last() != stop.village { return false }

  var minutes = 0
  for hop in 1..stop.route.size {
    invariant minutes == promises.minutes_before(state, stop.route, hop)

    taken = state.roads.get(road.between(stop.route[hop - 1], stop.route[hop])) else return false
    if not taken.is_open(date) { return false }
    minutes += taken.minutes
  }

  minutes == stop.minutes and minutes <= daily_minutes
}

// It's enough to compare each show with its village's latest one before it.
pub fn keeps_waiting_periods(state: State, today: Date) -> Bool {
  claim result == promises.waiting_periods_kept(state, today)

  var latest = Map<Text, Date>()
  dates = state.stops.all().keys()
  for done, date in dates {
    invariant every id, shown in latest {
      promises.show_on(state, shown) == id and dates[..done].has(shown)
    }

    invariant every i in 0..done {
      if promises.show_on(state, dates[i]) is some(id) {
        latest.get(id) is some(shown) and dates[i] <= shown
      }
    }

    invariant every i in 0..done {
      every j in 0..i {
        dates[i] < today or not promises.are_too_close(state, dates[j], dates[i])
      }
    }

    stop = state.stops.get(date) else panic("that key came from the table")
    if not stop.has_show() { continue }
    if date >= today and latest.get(stop.village) is some(previous) {
      days_in_between = date.day_number() - previous.day_number() - 1
      if days_in_between < state.village(stop.village).waiting_days {
        prove promises.are_too_close(state, previous, date)
        return false
      }
    }

    latest[stop.village] = date
  }

  true
}

pub fn matches_visits(state: State, today: Date) -> Bool {
  claim result == promises.firm_stops_were_asked_for(state, today)

  state.stops.all().keys().all(date => date < today or matches_visit(state, date))
}

fn matches_visit(state: State, date: Date) -> Bool {
  claim result == promises.is_asked_for_if_firm(state, date)

  stop = state.stops.get(date) else return true
  stop.purpose is not :firm or state.visit_on(date)?.village == stop.village
}

pub fn has_right_crowds(state: State, today: Date) -> Bool {
  claim result == promises.crowds_are_estimates(state, today)

  state.stops.all().keys().all(date => date < today or has_right_crowd(state, date, today))
}

fn has_right_crowd(state: State, date: Date, today: Date) -> Bool {
  claim result == promises.crowd_is_estimate(state, date, today)

  stop = state.stops.get(date) else return true
  if not stop.has_show() { return stop.audience == 0 }
  estimate = (state.villages.get(stop.village) else return false).audience_on(date)
  stop.audience == estimate and (estimate > 0 or stop.purpose is :firm or date == today)
}

pub fn keeps_work_limit(state: State, today: Date) -> Bool {
  claim result == promises.work_limit_kept(state, today)

  limit = state.tour?.max_work_days else return true
  state.stops.all().keys().all(date => date <= today or state.days_worked(date) <= limit)
}

pub fn keeps_rest_dates(state: State, today: Date) -> Bool {
  claim result == promises.rest_dates_kept(state, today)

  state.rests.all().keys().all(date => date <= today or state.stops.get(date)?.is_rest() != false)
}

pub fn keeps_confirmed_rests(before: State, after: State, today: Date) -> Bool {
  claim result == promises.confirmed_rests_kept(before, after, today)

  after.rests.all().keys().all(date => {
    date < today or after.rests_as_asked_on(date) or not before.rests_as_asked_on(date)
  })
}

pub fn keeps_firm_stops(before: State, after: State, today: Date) -> Bool {
  claim result == promises.firm_stops_kept(before, after, today)

  before.stops.all().keys().all(date => date < today or not is_dropped(before, after, date))
}

pub fn is_dropped(before: State, after: State, date: Date) -> Bool {
  claim result == promises.is_dropped(before, after, date)

  before.is_firm_on(date) and not after.is_firm_on(date) and after.visit_on(date) is not none
}
