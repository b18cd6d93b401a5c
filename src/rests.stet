// A planner fixes or removes a rest. A refusal may come after some edits, which the store discards.
import error
import time { Date }
import ./planning
import ./refusal { Refusal }
import ./state { State }
import ./tour { FixedRest }

// Puts a rest on the itinerary, without losing any visit or any other day's rest that's there.
pub fn fix(edit state: State, date: Date, wanted: FixedRest, today: Date) {
  if wanted.village is some(id) and not state.villages.has(id) {
    fail Refusal.unknown_village.error()
  }

  check_not_too_late(date, today)
  if state.tour?.includes(date) != true { fail Refusal.outside_tour.error() }
  if state.visit_on(date) is not none { fail Refusal.date_taken.error() }

  state.rests.put(date, wanted)
  planning.confirm(edit state, date, today)
}

pub fn remove(edit state: State, date: Date, today: Date) {
  if not state.rests.has(date) { fail error.not_found() }
  check_not_too_late(date, today)
  state.rests.remove(date)
  planning.replan(edit state, today)
}

fn check_not_too_late(date: Date, today: Date) {
  if date <= today {
    fail error.conflict("only a rest after today can change", code: "too_late")
  }
}
