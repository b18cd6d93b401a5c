// Waiting periods, between the shows that planning can't move.
import time { Date }
import ./calendar
import ./refusal { Refusal }
import ./state { State }
import ./village { max_waiting_days }

// Returns the dates of each village's shows before `first_open`, and of its firm visits after
// today. That includes blocked visits, so that they're free to come back.
pub fn fixed_shows(state: State, today: Date, first_open: Date) -> Map<Text, List<Date>> {
  var shows = Map<Text, List<Date>>()
  for row in state.stops.all().before(first_open).reversed().limit(max_waiting_days + 1) {
    if row.value().has_show() { shows.get_or_insert(row.value().village, []).push(row.key()) }
  }

  for row in state.visits.all_by(it => it.date).after(today) {
    shows.get_or_insert(row.value().village, []).push(row.value().date)
  }

  shows
}

// Fails if one of this village's fixed shows, from today on, is too soon after another.
pub fn check(state: State, id: Str, today: Date) {
  dates = fixed_shows(state, today, calendar.next_day(today)).get(id) else return
  if state.village(id).has_clash(dates, today) { fail Refusal.too_soon.error() }
}

// Returns the village of the visit that's booked for today, unless it has been removed or its show
// would be too soon. It may be, as a blocked visit stops holding its waiting period when its day
// comes.
pub fn todays_visit(state: State, today: Date) -> Text? {
  id = (try state.visit_on(today)).village
  if not state.villages.has(id) or is_too_soon_today(state, id, today) { none } else { id }
}

// Returns whether a show in this village today would be too near one of its fixed shows.
pub fn is_too_soon_today(state: State, id: Str, today: Date) -> Bool {
  others = fixed_shows(state, today, today).get(id) else return false
  others.any(other => state.village(id).is_too_soon(other, today))
}
