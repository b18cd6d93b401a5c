// Mends data that an earlier release saved. Data that this release saved is left as it is.
import time { Date }
import ./halts
import ./planning
import ./state { State }

pub fn mend(edit state: State, today: Date) {
  note_named_halt(edit state, today)
  if halts.has_needless_drive(state, today) { planning.replan(edit state, today) }
}

// An earlier release kept the crew's halt only in its washout.
pub fn note_named_halt(edit state: State, today: Date) {
  if state.named_halt_on is none and state.has_halt_in_washout(today) {
    state.named_halt_on = today
  }
}
