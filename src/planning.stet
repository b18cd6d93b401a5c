// Keeps the itinerary in step with the rest of the state. Every change that could affect it ends
// with `replan`, and is refused if that fails. The passing of a day needs `catch_up`.
import error
import time { Date }
import ./atlas { Atlas }
import ./calendar
import ./refusal { Refusal }
import ./road
import ./search { Day, Firm, Problem, Rest }
import ./state { State }
import ./tour { Purpose, Stop, Tour }
import ./waiting

// Plans for the new visit or fixed rest on this date. Fails unless that and all the confirmed ones
// can be kept.
pub fn confirm(edit state: State, date: Date, today: Date) {
  confirmed = confirmed_dates(state, today) + [date]
  replan_keeping(edit state, today, confirmed)
  if not confirmed.all(each => is_confirmed(state, each)) { fail Refusal.unreachable.error() }
}

// Like `replan`, but returns the dates of the visits and fixed rests that it had to block.
pub fn replan_with_losses(edit state: State, today: Date) -> List<Date> {
  confirmed = confirmed_dates(state, today)
  replan_keeping(edit state, today, confirmed)
  confirmed.filter(date => not is_confirmed(state, date))
}

// Returns the dates of the visits and fixed rests after today that are on the itinerary. No date
// has both.
fn confirmed_dates(state: State, today: Date) -> List<Date> {
  dates = state.visits.all_by(it => it.date).after(today).map(row => row.value().date)
  (dates + state.rests.all().after(today).keys()).filter(date => is_confirmed(state, date))
}

fn is_confirmed(state: State, date: Date) -> Bool {
  if state.rests.has(date) { state.rests_as_asked_on(date) } else { state.is_firm_on(date) }
}

// Plans the days after today again. The van may already be at today's stop, so that stays.
pub fn replan(edit state: State, today: Date) {
  replan_keeping(edit state, today, confirmed_dates(state, today))
}

// The same, but keeps as many as it can of the visits and rests on these dates, before any others.
fn replan_keeping(edit state: State, today: Date, confirmed: [Date]) {
  tour = state.tour else return
  atlas = Atlas(state, tour)
  if tour.includes(today) and not reroute(edit state, atlas, tour, today) {
    fail Refusal.needed_today.error()
  }

  plan_from(edit state, atlas, tour, today, calendar.next_day(today), confirmed)
}

// Like `replan`, but if today's stop is now out of reach, today is planned again too. That starts
// from last night's village, so it's refused if the crew has said that they've moved on.
pub fn replan_with_today(edit state: State, today: Date) {
  tour = state.tour else return
  atlas = Atlas(state, tour)
  confirmed = confirmed_dates(state, today)
  is_cut_off = tour.includes(today) and not reroute(edit state, atlas, tour, today)
  if is_cut_off and (state.named_halt_on == today or state.has_washout_behind(today)) {
    fail halt_needed()
  }

  first = if is_cut_off { today } else { calendar.next_day(today) }
  plan_from(edit state, atlas, tour, today, first, confirmed)

  // If today's visit was left out, it has held its waiting period for nothing.
  catch_up(edit state, today)
}

// A blocked visit stops holding its waiting period when its day comes. If that has happened since
// the tour was planned, this plans it again, as shows may now fit in that village.
pub fn catch_up(edit state: State, today: Date) {
  dates = state.visits.all_by(it => it.date).through(today).map(row => row.value().date)
  if dates.any(date => date >= (state.planned_from else date) and not state.is_firm_on(date)) {
    replan(edit state, today)
  }
}

// Ends today in this village, and plans the rest from there.
pub fn halt_today(edit state: State, village: Str, today: Date) {
  if not state.villages.has(village) { fail error.not_found("that isn't a known village") }
  tour = state.tour else fail not_on_tour()
  if not tour.includes(today) { fail not_on_tour() }

  purpose = purpose_of_halt(state, village, today)
  atlas = Atlas(state, tour)
  from = atlas.number(start_of(state, tour, today))
  stop = atlas.stop(today, from, atlas.number(village), purpose)
    else fail error.conflict("that's more than a day from last night's stop", code: "unreachable")

  state.stops.put(today, stop)
  state.named_halt_on = today
  plan_from(edit state, atlas, tour, today, calendar.next_day(today), confirmed_dates(state, today))
}

// Today's show goes ahead if it's in this village. Otherwise today's blocked visit comes back, or
// else a show that an earlier report took off, which is only suggested now that no visit has it.
fn purpose_of_halt(state: State, id: Str, today: Date) -> Purpose {
  planned = state.stops.get(today) else panic("each day of a tour has a stop")
  brings_show_back = state.taken_off.get(id) == today
    and state.village(id).audience_on(today) > 0
    and not waiting.is_too_soon_today(state, id, today)

  if planned.village == id and not brings_show_back { return planned.purpose }
  if waiting.todays_visit(state, today) == id { return :firm }
  if brings_show_back { :suggested } else { :halt }
}

pub fn halt_needed() -> error.Error {
  error.conflict(
    "the van has crossed a road that's now washed out, so send this again with halt_at",
    code: "halt_needed",
  )
}

fn not_on_tour() -> error.Error {
  error.conflict("the van isn't on tour today", code: "outside_tour")
}

// Finds a route to today's stop on the roads as they now are. Returns false if there's none.
fn reroute(edit state: State, atlas: Atlas, tour: Tour, today: Date) -> Bool {
  stop = state.stops.get(today) else panic("each day of a tour has a stop")
  from = atlas.find(start_of(state, tour, today)) else return false
  to = atlas.find(stop.village) else return false

  // Another route would start from last night's village, which the van may not get back to.
  rerouted = if state.has_washout_behind(today) {
    by_same_route(state, tour, today, stop)
  } else {
    atlas.stop(today, from, to, stop.purpose)
  }

  state.stops.put(today, rerouted else return false)
  true
}

// Brings a stop's driving time and crowd up to date. Returns none if its route no longer fits.
fn by_same_route(state: State, tour: Tour, date: Date, stop: Stop) -> Stop? {
  var minutes = 0
  for hop in 1..stop.route.size {
    taken = try state.roads.get(road.between(stop.route[hop - 1], stop.route[hop]))
    minutes += taken.minutes
    if not taken.is_open(date) or minutes > tour.daily_minutes { return none }
  }

  audience = if stop.has_show() { state.village(stop.village).audience_on(date) } else { 0 }
  Stop { ..stop, minutes, audience }
}

// Returns the village that the van sets out from on this day.
fn start_of(state: State, tour: Tour, date: Date) -> Text {
  if date == tour.first_day { return tour.base }
  (state.stops.get(calendar.previous_day(date)) else panic("each day of a tour has a stop")).village
}

// Replaces the stops from `first` on.
fn plan_from(
  edit state: State,
  atlas: Atlas,
  tour: Tour,
  today: Date,
  first: Date,
  confirmed: [Date],
) {
  claim agree_before(state, old state, first)

  dates = tour.days_from(first)
  planned = choose_stops(state, atlas, tour, today, first, confirmed)

  // The claim isn't proved if the walk is narrowed with `from` instead.
  for date in state.stops.all().keys().filter(date => date >= first) { state.stops.remove(date) }
  for index, date in dates { state.stops.put(date, planned[index]) }
  state.planned_from = first
}

spec fn agree_before(one: State, other: State, first: Date) -> Bool {
  every date: Date {
    date >= first or identical(one.stops.row(date), other.stops.row(date))
  }
}

// Returns a stop for each day of the tour from `first` on.
fn choose_stops(
  state: State,
  atlas: Atlas,
  tour: Tour,
  today: Date,
  first: Date,
  confirmed: [Date],
) -> List<Stop> {
  dates = tour.days_from(first)
  var at = atlas.number(start_of(state, tour, dates.first() else return []))

  // If the tour has been put off, the old stops between `first` and its start don't count.
  var fixed_shows = waiting.fixed_shows(state, today, first), todays_firm: Firm? = none

  // A visit that's out of reach today mustn't keep later shows from its village.
  if first == today
      and waiting.todays_visit(state, today) is some(id)
      and atlas.stop(today, at, atlas.number(id), :firm) is not none {
    fixed_shows.get_or_insert(id, []).push(today)
    todays_firm = firm_in(atlas, atlas.number(id), today, is_confirmed: false)
  }

  var days = open_days(atlas, dates, fixed_shows)
  for edit day in days {
    if state.rests.get(day.date) is some(fixed) {
      village = if fixed.village is some(id) { atlas.find(id) } else { none }
      is_off_map = fixed.village is not none and village is none
      day.rest = Rest { village, is_confirmed: confirmed.has(day.date), is_off_map }
    }

    if day.date == today {
      day.firm = todays_firm
      day.is_today = true
    } else if state.visit_on(day.date) is some(visit)
        and atlas.find(visit.village) is some(village) {
      day.firm = firm_in(atlas, village, day.date, is_confirmed: confirmed.has(day.date))
    }
  }

  problem = Problem {
    network: atlas.network,
    waiting_days: atlas.villages.map(village => village.waiting_days),
    start: at,
    days,
    max_work_days: tour.max_work_days,
    worked: if first < tour.first_day {
      0
    } else {
      state.days_worked(calendar.previous_day(first))
    },
  }

  var stops = List<Stop>()
  for index, choice in search.best_tour(problem) {
    stop = atlas.stop(dates[index], at, choice.village, choice.purpose)
      else panic("the search only takes drives that fit in a day")
    stops.push(stop)
    at = choice.village
  }

  stops
}

fn firm_in(atlas: Atlas, village: Size, date: Date, is_confirmed: Bool) -> Firm {
  Firm { village, is_confirmed, audience: atlas.villages[village].audience_on(date) }
}

// Returns each day's audiences, without those that are too close to a show that's already fixed.
fn open_days(atlas: Atlas, dates: [Date], fixed_shows: Map<Text, List<Date>>) -> List<Day> {
  var days = dates.map(date => Day {
    date,
    audiences: atlas.villages.map(village => village.audience_on(date)),
  })

  for id, fixed_dates in fixed_shows {
    number = atlas.find(id) else continue
    for edit day in days {
      if fixed_dates.any(fixed => atlas.villages[number].is_too_soon(fixed, day.date)) {
        day.audiences[number] = 0
      }
    }
  }

  days
}
