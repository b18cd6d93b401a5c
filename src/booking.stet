// Accepts or refuses firm visits. A refusal may come after some edits, which the store discards.
import error
import time { Date }
import ./planning
import ./refusal { Refusal }
import ./state { State }
import ./tour { Tour }
import ./village { Village }
import ./visit { Visit }
import ./waiting

// Saves a new visit and puts it on the itinerary, without losing any visit or rest that's already
// there.
pub fn book(edit state: State, id: Str, wanted: Visit, today: Date) {
  claim if fails error.Error(failure) { refusal.is_fixed(failure) }

  // A request for a date that's taken learns nothing else about the visit or rest that has it.
  spec by_map =
    refusal_by_map((old state).villages.row(wanted.village), (old state).tour, wanted.date, today)
  claim if is_taken(old state, wanted.date) {
    fails error.Error(failure) and identical(failure, (by_map else :date_taken).error())
  }

  if refusal_by_map(state.villages.get(wanted.village), state.tour, wanted.date, today)
      is some(why) {
    fail why.error()
  }

  if state.visit_on(wanted.date) is not none or state.rests.has(wanted.date) {
    fail Refusal.date_taken.error()
  }

  state.visits.insert(id, wanted)
  waiting.check(state, wanted.village, today)
  planning.confirm(edit state, wanted.date, today)
}

// These refusals come first, and depend only on what every distributor may read.
fn refusal_by_map(found: Village?, tour: Tour?, date: Date, today: Date) -> Refusal? {
  village = found else return :unknown_village
  if date <= today { return :too_late }
  if tour?.includes(date) != true { return :outside_tour }
  if village.audience_on(date) == 0 { :no_market } else { none }
}

spec fn is_taken(state: State, date: Date) -> Bool {
  state.rests.row(date) is not none or any id: Text { state.visits.row(id)?.date == date }
}

// The new date has to pass the same tests as a new request. A missed visit may be moved too.
pub fn move(edit state: State, id: Str, current: Visit, date: Date, today: Date) {
  claim if fails error.Error(failure) { refusal.is_fixed(failure) }

  check_not_begun(state, current, today)
  state.visits.remove(id)
  book(edit state, id, Visit { ..current, date }, today)
  state.proposals.remove(id)
}

pub fn cancel(edit state: State, id: Str, current: Visit, today: Date) {
  check_not_begun(state, current, today)
  state.visits.remove(id)
  state.proposals.remove(id)
  planning.replan(edit state, today)
}

// Offers the distributor a date that would work now. It isn't held for them.
pub fn propose(edit state: State, id: Str, current: Visit, date: Date, today: Date) {
  error.check(date != current.date, "the visit already has that date")
  var if_agreed = copy state

  // allow(lost-edit): this only finds out whether the move would be refused.
  move(edit if_agreed, id, current, date, today)
  state.proposals.put(id, date)
}

fn check_not_begun(state: State, current: Visit, today: Date) {
  if current.date <= today and state.is_firm_on(current.date) { fail Refusal.begun.error() }
}
