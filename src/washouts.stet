// A report that a road is impassable, which is the only thing that can change today's stop.
import error
import json { Json }
import time { Date }
import ./calendar
import ./planning
import ./road { Washout }
import ./state { State }
import ./upgrades

// - `through` is the last day that the road is closed. Without it, it's closed until it's reopened,
//   but a second report that gives either of the others keeps the first one's end.
// - `already_crossed` says that the van got over it today, so it's only closed from tomorrow.
//   Without it, a second report keeps what the first one said.
// - `halt_at` is where the crew will spend the night, if they can't go on.
pub data Report is Json { through: Date?, already_crossed: Bool?, halt_at: Text? }

pub fn report(edit state: State, ends: (Text, Text), new: Report, report_id: Str, today: Date) {
  var washed_out = error.found(state.roads.get(ends))

  var began = today, through = new.through
  if washed_out.washout is some(earlier) and not earlier.is_over(today) {
    began = earlier.from
    says_where_crew_is = new.halt_at is not none or new.already_crossed is not none
    if through is none and says_where_crew_is { through = earlier.through }
  }

  from = match new.already_crossed {
    some(true) => calendar.next_day(today)
    some(false) => min(began, today)
    none => began
  }

  if through is some(last) {
    error.check(last >= from and last >= today, "the washout would already be over")
  }

  washed_out.washout = Washout { from, through, report_id, halt_at: new.halt_at }
  state.roads.put(ends, washed_out)
  planned = state.stops.get(today)
  if new.halt_at is some(village) {
    planning.halt_today(edit state, village, today)
  } else if new.already_crossed == true and planned?.takes(ends) == false {
    fail planning.halt_needed()  // The van has left its route.
  } else {
    planning.replan_with_today(edit state, today)
    upgrades.note_named_halt(edit state, today)  // The disk may have been full at the start.
  }

  // The crew may have given that show already, and say so in a later report.
  if planned is some(show) and show.has_show() and state.stops.get(today)?.village != show.village {
    state.taken_off.put(show.village, today)
  }
}

pub fn reopen(edit state: State, ends: (Text, Text), today: Date) {
  var repaired = error.found(state.roads.get(ends))
  if repaired.washout is none { fail error.not_found() }
  repaired.washout = none
  state.roads.put(ends, repaired)
  planning.replan(edit state, today)
}
