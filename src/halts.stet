// Checks for `State.rules` on the van's halts after today. Of the planning code, they use only the
// road search. The itinerary has to have passed the checks in audit.stet.
import time { Date }
import ./atlas { Atlas }
import ./audit
import ./calendar
import ./state { State }
import ./tour { Tour }

// Returns whether the van halts only where no show would fit between the stops on either side,
// without breaking the limit on work or a fixed rest.
pub fn are_all_needed(state: State, today: Date) -> Bool {
  tour = state.tour else return true
  (atlas, held) = (Atlas(state, tour), held_dates(state, today))
  for date in tour.days_from(calendar.next_day(today)) {
    if state.stops.get(date)?.purpose != :halt { continue }
    for id in on_the_way(state, atlas, tour, date) {
      village = atlas.villages[atlas.number(id)]
      is_held = held.get(id) is some(dates) and dates.any(other => village.is_too_soon(other, date))
      if not is_held and village.audience_on(date) > 0 { return false }
    }
  }

  true
}

// Returns the dates of each village's shows, and of its visits that are still to come.
fn held_dates(state: State, today: Date) -> Map<Text, List<Date>> {
  var held = Map<Text, List<Date>>()
  for row in state.stops.all() {
    if row.value().has_show() { held.get_or_insert(row.value().village, []).push(row.key()) }
  }

  for booked in state.visits.all_by(it => it.date).after(today).values() {
    held.get_or_insert(booked.village, []).push(booked.date)
  }

  held
}

// Returns the villages where the crew could work on this day without changing any other day's stop.
fn on_the_way(state: State, atlas: Atlas, tour: Tour, date: Date) -> List<Text> {
  worked = state.days_worked(calendar.previous_day(date)) + 1
  if state.rests.has(date) or not tour.allows_work(worked) { return [] }

  from = audit.night_before(state, tour, date) else panic("each day of a tour has a stop")
  ahead = atlas.minutes_from(Set.of([from]), date).keys()
  if date == tour.last_day { return ahead }

  // A road is the same in both directions.
  next_day = calendar.next_day(date)
  next = state.stops.get(next_day) else panic("each day of a tour has a stop")
  before_next = atlas.minutes_from(Set.of([copy next.village]), next_day)
  may_work_next = not state.rests.has(next_day)
    and tour.allows_work(worked + 1 + days_to_work(state, calendar.next_day(next_day)))
  ahead.filter(id => {
    before_next.has(id) and (may_work_next or (id == next.village and not next.has_show()))
  })
}

// Returns how many working days in a row begin with this date.
fn days_to_work(state: State, from: Date) -> Int {
  var count = 0
  for row in state.stops.all().from(from) {
    if row.value().is_rest() { break }
    count += 1
  }

  count
}

// Returns whether the van drives to a halt where staying put, for that day and the rests that
// follow it, would keep every show and confirmed rest with less driving in all.
pub fn has_needless_drive(state: State, today: Date) -> Bool {
  tour = state.tour else return false
  atlas = Atlas(state, tour)
  tour.days_from(calendar.next_day(today)).any(date => is_needless_drive(state, atlas, date))
}

fn is_needless_drive(state: State, atlas: Atlas, date: Date) -> Bool {
  halt = state.stops.get(date) else panic("each day of a tour has a stop")
  if halt.has_show() or halt.is_rest() { return false }
  for row in state.stops.all().after(date) {
    (later, next) = (row.key(), row.value())
    if state.rests.get(later)?.village == halt.village { return false }
    if next.is_rest() { continue }
    direct = atlas.minutes_from(Set.of([copy halt.route[0]]), later).get(next.village)
    return direct is some(minutes) and minutes < halt.minutes + next.minutes
  }

  true
}
