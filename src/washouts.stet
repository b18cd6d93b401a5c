// A report that a road is impassable, which is the only thing that can change today's stop.
import error
import json { Json }
import time { Date }
import ./atlas { Atlas }
import ./calendar
import ./planning
import ./road { Washout }
import ./state { State }
import ./todays_route
import ./tour { Purpose }
import ./upgrades
import ./waiting

// - `through` is the last day that the road is closed. Without it, it's closed until it's reopened,
//   but a second report that gives either of the others keeps the first one's end.
// - `already_crossed` says that the van got over it today, so it's only closed from tomorrow.
//   Without it, a second report keeps what the first one said.
// - `halt_at` is where the crew will spend the night, if they can't go on.
pub data Report is Json { through: Date?, already_crossed: Bool?, halt_at: Text? }

pub fn report(edit state: State, ends: (Text, Text), new: Report, report_id: Str, today: Date) {
  var washed_out = error.found(state.roads.get(ends))
  washed_out.washout = as_reported(washed_out.washout, new, report_id, today)
  state.roads.put(ends, washed_out)

  planned = state.stops.get(today)
  if new.halt_at is some(village) {
    halt_in(edit state, village, today)
  } else {
    has_left_route = new.already_crossed == true and planned?.takes(ends) == false
    carry_on(edit state, has_left_route, today)
    upgrades.note_named_halt(edit state, today)  // The disk may have been full at the start.
  }

  // The crew may have given that show already, and say so in a later report.
  if planned is some(show) and show.has_show() and state.stops.get(today)?.village != show.village {
    state.taken_off.put(show.village, today)
  }
}

pub fn reopen(edit state: State, ends: (Text, Text), today: Date) {
  var repaired = error.found(state.roads.get(ends))
  if repaired.washout is none { fail error.not_found() }
  repaired.washout = none
  state.roads.put(ends, repaired)
  planning.replan(edit state, today)
}

// Returns a road's washout after this report, given the one that it has.
fn as_reported(current: Washout?, new: Report, report_id: Str, today: Date) -> Washout {
  var began = today, through = new.through
  if current is some(earlier) and not earlier.is_over(today) {
    began = earlier.from
    says_where_crew_is = new.halt_at is not none or new.already_crossed is not none
    if through is none and says_where_crew_is { through = earlier.through }
  }

  from = match new.already_crossed {
    some(true) => calendar.next_day(today)
    some(false) => min(began, today)
    none => began
  }

  if through is some(last) {
    error.check(last >= from and last >= today, "the washout would already be over")
  }

  Washout { from, through, report_id, halt_at: new.halt_at }
}

// With no halt named, the van goes on to today's stop, or to another if that one is cut off.
// Another is chosen from last night's village, so the report is refused if the van may be somewhere
// else.
fn carry_on(edit state: State, has_left_route: Bool, today: Date) {
  tour = state.tour else return
  atlas = Atlas(state, tour)
  is_cut_off = not todays_route.update(edit state, atlas, tour, today)
  if has_left_route or (is_cut_off and has_set_out(state, today)) {
    fail error.conflict(
      "the van has crossed a road that's now washed out, so send this again with halt_at",
      code: "halt_needed",
    )
  }

  first = if is_cut_off { today } else { calendar.next_day(today) }
  planning.replan_from(edit state, atlas, tour, today, first)

  // If today's visit was left out, it has held its waiting period for nothing.
  planning.catch_up(edit state, today)
}

// Returns whether a report has put the van on the road today.
fn has_set_out(state: State, today: Date) -> Bool {
  state.named_halt_on == today or state.has_washout_behind(today)
}

// Ends today in this village, and plans the rest from there.
fn halt_in(edit state: State, village: Str, today: Date) {
  if not state.villages.has(village) { fail error.not_found("that isn't a known village") }
  tour = state.tour else fail not_on_tour()
  if not tour.includes(today) { fail not_on_tour() }

  purpose = purpose_of_halt(state, village, today)
  atlas = Atlas(state, tour)
  from = atlas.number(state.start_of(tour, today))
  stop = atlas.stop(today, from, atlas.number(village), purpose)
    else fail error.conflict("that's more than a day from last night's stop", code: "unreachable")

  state.stops.put(today, stop)
  state.named_halt_on = today
  planning.replan_from(edit state, atlas, tour, today, calendar.next_day(today))
}

// Today's show goes ahead if it's in this village. Otherwise today's blocked visit comes back, or
// else a show that an earlier report took off, which is only suggested now that no visit has it.
fn purpose_of_halt(state: State, id: Str, today: Date) -> Purpose {
  planned = state.stops.get(today) else panic("each day of a tour has a stop")
  brings_show_back = state.taken_off.get(id) == today
    and state.village(id).audience_on(today) > 0
    and not waiting.is_too_soon_today(state, id, today)

  if planned.village == id and not brings_show_back { return planned.purpose }
  if waiting.todays_visit(state, today) == id { return :firm }
  if brings_show_back { :suggested } else { :halt }
}

fn not_on_tour() -> error.Error {
  error.conflict("the van isn't on tour today", code: "outside_tour")
}
