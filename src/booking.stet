// Accepts or refuses firm visits. A refusal may come after some edits, which the store discards.
import error
import time { Date }
import ./planning
import ./state { State }
import ./visit { Visit }
import ./waiting

// Saves a visit under this id and puts it on the itinerary, without losing any that's already
// there.
pub fn book(edit state: State, id: Str, wanted: Visit, today: Date) {
  village =
    state.villages.get(wanted.village) else fail error.not_found("that isn't a known village")
  if wanted.date <= today {
    fail error.conflict("a visit has to be after today", code: "too_late")
  }

  if not (state.tour is some(tour) and tour.includes(wanted.date)) {
    fail error.conflict("the van isn't on tour on that date", code: "outside_tour")
  }

  if village.audience_on(wanted.date) == 0 {
    fail error.conflict("that village has no market or fair on that date", code: "no_market")
  }

  if state.visits.has_conflict(id, wanted) {
    fail error.conflict("another firm visit has that date", code: "date_taken")
  }

  state.visits.put(id, wanted)
  waiting.check(state, wanted.village, today)

  promised = planning.promised_dates(state, today) + [wanted.date]
  planning.replan_keeping(edit state, today, promised)
  if not promised.all(date => state.is_firm_on(date)) {
    fail error.conflict(
      "the van can't get there on that date and keep its other firm visits",
      code: "unreachable",
    )
  }
}
