// Who may do what. A handler's first parameter is one of the callers here.
import server/verbs

// A role is saved with its member's account as a rank. A newcomer has joined, but hasn't been given
// a role, and can see nothing.
pub table Role | rank: Int {
  newcomer     | 0
  distributor  | 1
  crew         | 2
  planner      | 3
}

pub fn role_of(rank: Int) -> Role {
  Role.all.last_where(role => role.rank <= rank) else :newcomer
}

pub type AnyRole = verbs.HasRole<Text, 1>
pub type Crew = verbs.HasRole<Text, 2>  // A planner may do all that the crew may.
pub type Planner = verbs.HasRole<Text, 3>
