// Plans the days ahead. A change that could affect the itinerary comes here in one of these ways,
// and is refused if that fails.
// - `confirm` is for a new visit or fixed rest, which has to fit.
// - `replan_with_losses` is for a change to the tour, which mustn't block anything.
// - `catch_up` is for the coming of a day.
// - `replan_from` is for a washout report, once washouts.stet has decided what becomes of today.
// - `replan` is for any other change.
import time { Date }
import ./atlas { Atlas }
import ./calendar
import ./open_days
import ./refusal { Refusal }
import ./search { Problem }
import ./state { State }
import ./todays_route
import ./tour { Stop, Tour }

// Plans the days after today again. The van may already be at today's stop, so that stays.
pub fn replan(edit state: State, today: Date) {
  replan_keeping(edit state, today, confirmed_dates(state, today))
}

// Like `replan`, for the new visit or fixed rest on this date. Fails unless that and all the
// confirmed ones can be kept.
pub fn confirm(edit state: State, date: Date, today: Date) {
  confirmed = confirmed_dates(state, today) + [date]
  replan_keeping(edit state, today, confirmed)
  if not confirmed.all(each => is_confirmed(state, each)) { fail Refusal.unreachable.error() }
}

// Like `replan`, but returns the dates of the visits and fixed rests that it had to block.
pub fn replan_with_losses(edit state: State, today: Date) -> List<Date> {
  confirmed = confirmed_dates(state, today)
  replan_keeping(edit state, today, confirmed)
  confirmed.filter(date => not is_confirmed(state, date))
}

// Plans again from `first`, which is today if its stop has been cut off. Otherwise it's tomorrow,
// and the caller has seen to today's route.
pub fn replan_from(edit state: State, atlas: Atlas, tour: Tour, today: Date, first: Date) {
  plan_from(edit state, atlas, tour, today, first, confirmed_dates(state, today))
}

// A blocked visit stops holding its waiting period when its day comes. If that has happened since
// the tour was planned, this plans it again, as shows may now fit in that village.
pub fn catch_up(edit state: State, today: Date) {
  dates = state.visits.all_by(it => it.date).through(today).map(row => row.value().date)
  if dates.any(date => date >= (state.planned_from else date) and not state.is_firm_on(date)) {
    replan(edit state, today)
  }
}

// Returns the dates of the visits and fixed rests after today that are on the itinerary. No date
// has both.
fn confirmed_dates(state: State, today: Date) -> List<Date> {
  dates = state.visits.all_by(it => it.date).after(today).map(row => row.value().date)
  (dates + state.rests.all().after(today).keys()).filter(date => is_confirmed(state, date))
}

fn is_confirmed(state: State, date: Date) -> Bool {
  if state.rests.has(date) { state.rests_as_asked_on(date) } else { state.is_firm_on(date) }
}

// Keeps as many as it can of the visits and rests on these dates, before any others.
fn replan_keeping(edit state: State, today: Date, confirmed: [Date]) {
  tour = state.tour else return
  atlas = Atlas(state, tour)
  if not todays_route.update(edit state, atlas, tour, today) { fail Refusal.needed_today.error() }

  plan_from(edit state, atlas, tour, today, calendar.next_day(today), confirmed)
}

// Replaces the stops from `first` on.
fn plan_from(
  edit state: State,
  atlas: Atlas,
  tour: Tour,
  today: Date,
  first: Date,
  confirmed: [Date],
) {
  claim agree_before(state, old state, first)

  dates = tour.days_from(first)
  planned = best_stops(atlas, open_days.problem(state, atlas, tour, today, first, confirmed))

  // The claim isn't proved if the walk is narrowed with `from` instead.
  for date in state.stops.all().keys().filter(date => date >= first) { state.stops.remove(date) }
  for index, date in dates { state.stops.put(date, planned[index]) }
  state.planned_from = first
}

spec fn agree_before(one: State, other: State, first: Date) -> Bool {
  every date: Date {
    date >= first or identical(one.stops.row(date), other.stops.row(date))
  }
}

// Returns the search's choice for each open day, as a stop with its route.
fn best_stops(atlas: Atlas, open: Problem?) -> List<Stop> {
  problem = open else return []
  var stops = List<Stop>(), at = problem.start
  for index, choice in search.best_tour(problem) {
    stop = atlas.stop(problem.days[index].date, at, choice.village, choice.purpose)
      else panic("the search only takes drives that fit in a day")
    stops.push(stop)
    at = choice.village
  }

  stops
}
