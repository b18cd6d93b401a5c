// Plans the days ahead. A change that could affect the itinerary comes here in one of these ways,
// and is refused if that fails.
// - `confirm` is for a new visit or fixed rest, which has to fit.
// - `replan_with_losses` is for a change to the tour, which mustn't block anything.
// - `catch_up` is for the coming of a day.
// - `plan_from` is for a washout report, once washouts.stet has decided what becomes of today.
// - `replan` is for any other change.
import time { Date }
import ./atlas { Atlas }
import ./calendar
import ./refusal { Refusal }
import ./search { Day, Firm, Problem, Rest }
import ./state { State }
import ./todays_route
import ./tour { Stop, Tour }
import ./waiting

// Plans the days after today again. The van may already be at today's stop, so that stays.
pub fn replan(edit state: State, today: Date) {
  replan_keeping(edit state, today, confirmed_dates(state, today))
}

// Like `replan`, for the new visit or fixed rest on this date. Fails unless that and all the
// confirmed ones can be kept.
pub fn confirm(edit state: State, date: Date, today: Date) {
  confirmed = confirmed_dates(state, today) + [date]
  replan_keeping(edit state, today, confirmed)
  if not confirmed.all(each => is_confirmed(state, each)) { fail Refusal.unreachable.error() }
}

// Like `replan`, but returns the dates of the visits and fixed rests that it had to block.
pub fn replan_with_losses(edit state: State, today: Date) -> List<Date> {
  confirmed = confirmed_dates(state, today)
  replan_keeping(edit state, today, confirmed)
  confirmed.filter(date => not is_confirmed(state, date))
}

// A blocked visit stops holding its waiting period when its day comes. If that has happened since
// the tour was planned, this plans it again, as shows may now fit in that village.
pub fn catch_up(edit state: State, today: Date) {
  dates = state.visits.all_by(it => it.date).through(today).map(row => row.value().date)
  if dates.any(date => date >= (state.planned_from else date) and not state.is_firm_on(date)) {
    replan(edit state, today)
  }
}

// Returns the dates of the visits and fixed rests after today that are on the itinerary. No date
// has both.
pub fn confirmed_dates(state: State, today: Date) -> List<Date> {
  dates = state.visits.all_by(it => it.date).after(today).map(row => row.value().date)
  (dates + state.rests.all().after(today).keys()).filter(date => is_confirmed(state, date))
}

fn is_confirmed(state: State, date: Date) -> Bool {
  if state.rests.has(date) { state.rests_as_asked_on(date) } else { state.is_firm_on(date) }
}

// Keeps as many as it can of the visits and rests on these dates, before any others.
fn replan_keeping(edit state: State, today: Date, confirmed: [Date]) {
  tour = state.tour else return
  atlas = Atlas(state, tour)
  if not todays_route.update(edit state, atlas, tour, today) { fail Refusal.needed_today.error() }

  plan_from(edit state, atlas, tour, today, calendar.next_day(today), confirmed)
}

// Replaces the stops from `first` on, which is tomorrow unless today's stop has been cut off.
pub fn plan_from(
  edit state: State,
  atlas: Atlas,
  tour: Tour,
  today: Date,
  first: Date,
  confirmed: [Date],
) {
  claim agree_before(state, old state, first)

  dates = tour.days_from(first)
  planned = choose_stops(state, atlas, tour, today, first, confirmed)

  // The claim isn't proved if the walk is narrowed with `from` instead.
  for date in state.stops.all().keys().filter(date => date >= first) { state.stops.remove(date) }
  for index, date in dates { state.stops.put(date, planned[index]) }
  state.planned_from = first
}

spec fn agree_before(one: State, other: State, first: Date) -> Bool {
  every date: Date {
    date >= first or identical(one.stops.row(date), other.stops.row(date))
  }
}

// Returns a stop for each day of the tour from `first` on.
fn choose_stops(
  state: State,
  atlas: Atlas,
  tour: Tour,
  today: Date,
  first: Date,
  confirmed: [Date],
) -> List<Stop> {
  dates = tour.days_from(first)
  var at = atlas.number(state.start_of(tour, dates.first() else return []))

  // If the tour has been put off, the old stops between `first` and its start don't count.
  var fixed_shows = waiting.fixed_shows(state, today, first), todays_firm: Firm? = none

  // A visit that's out of reach today mustn't keep later shows from its village.
  if first == today
      and waiting.todays_visit(state, today) is some(id)
      and atlas.stop(today, at, atlas.number(id), :firm) is not none {
    fixed_shows.get_or_insert(id, []).push(today)
    todays_firm = firm_in(atlas, atlas.number(id), today, is_confirmed: false)
  }

  var days = open_days(atlas, dates, fixed_shows)
  for edit day in days {
    if state.rests.get(day.date) is some(fixed) {
      village = if fixed.village is some(id) { atlas.find(id) } else { none }
      is_off_map = fixed.village is not none and village is none
      day.rest = Rest { village, is_confirmed: confirmed.has(day.date), is_off_map }
    }

    if day.date == today {
      day.firm = todays_firm
      day.is_today = true
    } else if state.visit_on(day.date) is some(visit)
        and atlas.find(visit.village) is some(village) {
      day.firm = firm_in(atlas, village, day.date, is_confirmed: confirmed.has(day.date))
    }
  }

  problem = Problem {
    network: atlas.network,
    waiting_days: atlas.villages.map(village => village.waiting_days),
    start: at,
    days,
    max_work_days: tour.max_work_days,
    worked: if first < tour.first_day {
      0
    } else {
      state.days_worked(calendar.previous_day(first))
    },
  }

  var stops = List<Stop>()
  for index, choice in search.best_tour(problem) {
    stop = atlas.stop(dates[index], at, choice.village, choice.purpose)
      else panic("the search only takes drives that fit in a day")
    stops.push(stop)
    at = choice.village
  }

  stops
}

fn firm_in(atlas: Atlas, village: Size, date: Date, is_confirmed: Bool) -> Firm {
  Firm { village, is_confirmed, audience: atlas.villages[village].audience_on(date) }
}

// Returns each day's audiences, without those that are too close to a show that's already fixed.
fn open_days(atlas: Atlas, dates: [Date], fixed_shows: Map<Text, List<Date>>) -> List<Day> {
  var days = dates.map(date => Day {
    date,
    audiences: atlas.villages.map(village => village.audience_on(date)),
  })

  for id, fixed_dates in fixed_shows {
    number = atlas.find(id) else continue
    for edit day in days {
      if fixed_dates.any(fixed => atlas.villages[number].is_too_soon(fixed, day.date)) {
        day.audiences[number] = 0
      }
    }
  }

  days
}
