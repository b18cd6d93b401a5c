// A report that a road is impassable, which is the only thing that can change today's stop.
import error
import json { Json }
import time { Date }
import ./calendar
import ./planning
import ./road { Washout }
import ./state { State }

// - `through` is the last day that the road is closed. Without it, it's closed until it's reopened.
// - `already_crossed` says that the van got over it today, so it's only closed from tomorrow.
// - `halt_at` is where the crew will spend the night, if they can't go on.
pub data Report is Json { through: Date?, already_crossed: Bool = false, halt_at: Text? }

pub fn report(edit state: State, ends: (Text, Text), new: Report, report_id: Str, today: Date) {
  var washed_out = error.found(state.roads.get(ends))

  // A second report revises the first one's estimate, and doesn't change when it began.
  from = if washed_out.washout is some(earlier) and not earlier.is_over(today) {
    earlier.from
  } else if new.already_crossed {
    calendar.next_day(today)
  } else {
    today
  }

  if new.through is some(through) {
    error.check(through >= from and through >= today, "the washout would already be over")
  }

  washed_out.washout = Washout { from, through: new.through, report_id, halt_at: new.halt_at }
  state.roads.put(ends, washed_out)
  if new.halt_at is some(village) {
    planning.halt_today(edit state, village, today)
  } else {
    planning.replan_with_today(edit state, today)
  }
}

pub fn reopen(edit state: State, ends: (Text, Text), today: Date) {
  var repaired = error.found(state.roads.get(ends))
  if repaired.washout is none { fail error.not_found() }
  repaired.washout = none
  state.roads.put(ends, repaired)
  planning.replan(edit state, today)
}
