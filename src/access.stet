// Who may do what. A handler's first parameter is one of the callers here.
import error
import server/saved_state { Tx }
import server/verbs
import ./state { State }
import ./visit { Visit }

// A role is saved with its member's account as a rank. A newcomer has joined, but hasn't been given
// a role, and can see nothing.
pub table Role | rank: Int {
  newcomer     | 0
  distributor  | 1
  crew         | 2
  planner      | 3
}

pub fn role_of(rank: Int) -> Role {
  Role.all.last_where(role => role.rank <= rank) else :newcomer
}

pub type AnyRole = verbs.HasRole<Text, 1>
pub type Crew = verbs.HasRole<Text, 2>  // A planner may do all that the crew may.
pub type Planner = verbs.HasRole<Text, 3>

pub fn check_may_book(asker: AnyRole) {
  if role_of(asker.caller.role) is not :distributor {
    fail error.forbidden("only a distributor requests visits")
  }
}

fn Role.sees_every_visit(self) -> Bool { self is :crew | :planner }

pub fn sees_every_visit(reader: AnyRole) -> Bool { role_of(reader.caller.role).sees_every_visit() }

pub fn may_see(reader: AnyRole, visit: Visit) -> Bool {
  visit.distributor == reader.caller.id or sees_every_visit(reader)
}

// Another distributor's visit gets 404, as if it didn't exist.
pub fn visit_to_see(state: State, reader: AnyRole, id: Str) -> Visit {
  claim if succeeds and reader.caller.role < Role.crew.rank {
    result.distributor == reader.caller.id
  }

  found = error.found(state.visits.get(id))
  if not may_see(reader, found) { fail error.not_found() }
  found
}

// Returns a visit that this change may move or cancel.
pub fn own_visit(state: State, tx: Tx, id: Str) -> Visit {
  found = error.found(state.visits.get(id))
  if found.distributor == tx.user_id { return found }
  if role_of(tx.role).sees_every_visit() {
    fail error.forbidden("only its distributor can do that")
  }

  fail error.not_found()
}

pub fn check_may_drop_proposal(state: State, tx: Tx, id: Str) {
  if role_of(tx.role) is not :planner { _ = own_visit(state, tx, id) }
}
