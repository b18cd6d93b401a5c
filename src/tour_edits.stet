// A planner sets the tour. A refusal may come after some edits, which the store discards.
import error
import time { Date }
import ./planning
import ./state { State }
import ./tour { max_days, Tour }

// Starts a tour, or changes the current one.
pub fn set(edit state: State, new: Tour, today: Date) {
  if not state.villages.has(new.base) { fail error.not_found("the base isn't a known village") }
  check_start_and_end(state, new, today)

  strands_visit = state.would_strand_visit(new, today)
  state.tour = new
  for date in state.rests.all().keys().filter(date => not new.includes(date)) {
    state.rests.remove(date)
  }

  lost = planning.replan_with_losses(edit state, today)
  if strands_visit or lost.any(date => not state.rests.has(date)) {
    fail error.conflict("the van couldn't then make all of its firm visits", code: "loses_visit")
  }

  if not lost.is_empty() {
    fail error.conflict("the van couldn't then get to all of its fixed rests", code: "loses_rest")
  }
}

fn check_start_and_end(state: State, new: Tour, today: Date) {
  error.check(new.first_day <= new.last_day, "the tour can't end before it begins")
  error.check(
    min(time.days_between(today, new.last_day), time.days_between(new.first_day, new.last_day) + 1)
      <= max_days,
    "at most {max_days} days can be planned ahead",
  )

  if state.tour is some(current) and current.includes(today) {
    if new.base != current.base or new.first_day != current.first_day or new.last_day < today {
      fail error.conflict(
        "a tour that's under way keeps its start, and lasts through today",
        code: "under_way",
      )
    }
  } else if new.first_day <= today {
    fail error.conflict("a tour has to begin after today", code: "too_late")
  }
}
