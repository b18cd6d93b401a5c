// Describes the days that are still to be planned, as a problem for the search.
import time { Date }
import ./atlas { Atlas }
import ./calendar
import ./search { Day, Firm, Problem, Rest, RestPlace }
import ./state { State }
import ./tour { FixedRest, Tour }
import ./waiting

// Covers the tour's days from `first` on, and returns none if there are none. `confirmed` has the
// dates of the visits and rests that come before any others.
pub fn problem(
  state: State,
  atlas: Atlas,
  tour: Tour,
  today: Date,
  first: Date,
  confirmed: [Date],
) -> Problem? {
  dates = tour.days_from(first)
  start = atlas.number(state.start_of(tour, try dates.first()))
  var days = dates.map(date => Day {
    date,
    audiences: atlas.villages.map(village => village.audience_on(date)),
    firm: visit_on(state, atlas, date, confirmed),
    rest: rest_on(state, atlas, date, confirmed),
  })

  // If the tour has been put off, the old stops between `first` and its start don't count.
  worked = if first < tour.first_day { 0 } else { state.days_worked(calendar.previous_day(first)) }
  for id, shows in waiting.fixed_shows(state, today, first) {
    if atlas.find(id) is some(village) { hold_waiting_periods(edit days, atlas, village, shows) }
  }

  if first == today { begin_with_today(edit days, state, atlas, start) }

  Problem {
    network: atlas.network,
    waiting_days: atlas.villages.map(village => village.waiting_days),
    start,
    days,
    max_work_days: tour.max_work_days,
    worked,
  }
}

// A visit to a removed village is left out.
fn visit_on(state: State, atlas: Atlas, date: Date, confirmed: [Date]) -> Firm? {
  village = try atlas.find((try state.visit_on(date)).village)
  audience = atlas.villages[village].audience_on(date)
  Firm { village, is_confirmed: confirmed.has(date), audience }
}

fn rest_on(state: State, atlas: Atlas, date: Date, confirmed: [Date]) -> Rest? {
  fixed = try state.rests.get(date)
  Rest { place: place_of(fixed, atlas), is_confirmed: confirmed.has(date) }
}

fn place_of(fixed: FixedRest, atlas: Atlas) -> RestPlace {
  id = fixed.village else return :anywhere
  village = atlas.find(id) else return :removed_village
  :village(village)
}

// Unlike a later visit, today's holds its waiting period only if its show can still be given.
fn begin_with_today(edit days: List<Day>, state: State, atlas: Atlas, start: Size) {
  days[0].is_today = true
  today = days[0].date
  village = days[0].firm?.village else return
  if waiting.todays_visit(state, today) is none
      or atlas.stop(today, start, village, :firm) is none {
    days[0].firm = none
  } else {
    hold_waiting_periods(edit days, atlas, village, [today])
  }
}

// Leaves this village no audience on the days that are too close to one of these shows.
fn hold_waiting_periods(edit days: List<Day>, atlas: Atlas, village: Size, shows: [Date]) {
  for edit day in days {
    if shows.any(show => atlas.villages[village].is_too_soon(show, day.date)) {
      day.audiences[village] = 0
    }
  }
}
