// Accepts or refuses firm visits. A refusal may come after some edits, which the store discards.
import error
import time { Date }
import ./planning
import ./state { State }
import ./visit { Visit }
import ./waiting

// Saves a new visit and puts it on the itinerary, without losing any that's already
// there.
pub fn book(edit state: State, id: Str, wanted: Visit, today: Date) {
  village =
    state.villages.get(wanted.village) else fail error.not_found("that isn't a known village")
  if wanted.date <= today {
    fail error.conflict("a visit has to be after today", code: "too_late")
  }

  if not (state.tour is some(tour) and tour.includes(wanted.date)) {
    fail error.conflict("the van isn't on tour on that date", code: "outside_tour")
  }

  if village.audience_on(wanted.date) == 0 {
    fail error.conflict("that village has no market or fair on that date", code: "no_market")
  }

  if state.visits.has_conflict(id, wanted) {
    fail error.conflict("another firm visit has that date", code: "date_taken")
  }

  state.visits.insert(id, wanted)
  waiting.check(state, wanted.village, today)

  promised = planning.promised_dates(state, today) + [wanted.date]
  planning.replan_keeping(edit state, today, promised)
  if not promised.all(date => state.is_firm_on(date)) {
    fail error.conflict(
      "the van can't get there on that date and keep its other firm visits",
      code: "unreachable",
    )
  }
}

// The new date has to pass the same tests as a new request. A missed visit may be moved too.
pub fn move(edit state: State, id: Str, current: Visit, date: Date, today: Date) {
  check_not_begun(state, current, today)
  state.visits.remove(id)
  book(edit state, id, Visit { ..current, date }, today)
  state.proposals.remove(id)
}

pub fn cancel(edit state: State, id: Str, current: Visit, today: Date) {
  check_not_begun(state, current, today)
  state.visits.remove(id)
  state.proposals.remove(id)
  planning.replan(edit state, today)
}

// Offers the distributor a date that would work now. It isn't held for them.
pub fn propose(edit state: State, id: Str, current: Visit, date: Date, today: Date) {
  error.check(date != current.date, "the visit already has that date")
  var if_agreed = copy state

  // allow(lost-edit): this only finds out whether the move would be refused.
  move(edit if_agreed, id, current, date, today)
  state.proposals.put(id, date)
}

fn check_not_begun(state: State, current: Visit, today: Date) {
  if current.date <= today and state.is_firm_on(current.date) {
    fail error.conflict("the van has already set out for that visit", code: "begun")
  }
}
