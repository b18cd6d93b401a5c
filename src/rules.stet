// The rules that every change has to pass, by subject. `State.rules` runs them in this order, and
// the first that's broken is the one that's reported. src/state.tests breaks each on purpose.
//
// A function here is `inline` if a proof about `State.rules` has to see inside it.
import time { Date }
import server/saved_state { Tx }
import server/store
import ./access
import ./audit
import ./blocking
import ./halts
import ./promises
import ./reach
import ./road { Road, Washout }
import ./state { State }

// The first four return whether they hold, so that `State.rules` can have them proved of each
// route.
pub inline fn changes_only_own_visits(before: State, after: State, user_id: Str) -> Bool {
  after.visits.all_changes(before.visits, (_, was, now) => {
    (was is none or was?.distributor == user_id) and (now is none or now?.distributor == user_id)
  })
}

pub inline fn keeps_past_stops(before: State, after: State, today: Date) -> Bool {
  after.stops.all_changes(before.stops, (date, _, _) => date >= today)
}

pub inline fn keeps_begun_visits(before: State, after: State, today: Date) -> Bool {
  after.visits.all_old_rows(
    before.visits,
    was => was.date > today or not before.is_firm_on(was.date),
  )
}

pub inline fn confirms_new_visits(before: State, after: State, today: Date) -> Bool {
  after.visits.all_changes(before.visits, (_, _, now) => {
    wanted = now else return true
    wanted.date > today and after.is_firm_on(wanted.date)
  })
}

// Which roles may change what.
pub fn check_roles(before: State, after: State, edit tx: Tx) {
  is_planner = access.role_of(tx.role) is :planner
  is_crew = access.role_of(tx.role) is :crew
  tx.guard_rule(
    "only a planner changes villages",
    is_planner or not has_changed(before.villages, after.villages),
  )
  tx.guard_rule(
    "only a planner changes roads, apart from the crew's washouts",
    after.roads.all_changes(
      before.roads,
      (_, was, now) => is_planner or (is_crew and differs_only_in_washout(was, now)),
    ),
  )
  tx.guard_rule("only a planner changes the tour", is_planner or after.tour == before.tour)
  tx.guard_rule(
    "only a planner changes fixed rests",
    is_planner or not has_changed(before.rests, after.rests),
  )
  tx.guard_rule(
    "only a planner proposes a date",
    after.proposals.all_changes(before.proposals, (_, _, date) => date is none or is_planner),
  )
}

fn differs_only_in_washout(was: Road?, now: Road?) -> Bool {
  was is some(earlier)
    and now is some(later)
    and later == Road { ..earlier, washout: later.washout }
}

// The tour is planned inside a change, which these keep short.
const max_villages = 500
const max_roads = 2_000

pub fn check_sizes(after: State, edit tx: Tx) {
  tx.guard_rule(
    "there are at most 500 villages",
    after.villages.size() <= max_villages,
    message: "There can be at most 500 villages.",
  )
  tx.guard_rule(
    "there are at most 2,000 roads",
    after.roads.size() <= max_roads,
    message: "There can be at most 2,000 roads.",
  )
}

pub fn check_past_names(before: State, after: State, today: Date, edit tx: Tx) {
  keeps_villages = after.villages.all_changes(before.villages, (_, _, now) => now is not none)
  if keeps_villages and not has_changed(before.former_names, after.former_names) { return }

  tx.guard_rule(
    "a past stop keeps its name when its village is removed",
    after.stops.all().before(today).keys().all(date => after.name_on(date) == before.name_on(date)),
  )
}

pub fn check_new_rests(before: State, after: State, today: Date, edit tx: Tx) {
  tx.guard_rule(
    "a rest is fixed only onto the itinerary, after today, on a date with no visit",
    after.rests.all_changes(before.rests, (date, _, now) => {
      now is none
        or (date > today and after.rests_as_asked_on(date) and after.visit_on(date) is none)
    }),
  )
}

// The van may already be at today's stop, so what may change today depends on what was reported.
pub fn check_today(before: State, after: State, today: Date, edit tx: Tx) {
  reported = what_was_reported(before, after, today)
  check_todays_stop(before, after, today, reported, edit tx)
  check_notes_of_today(before, after, today, reported, edit tx)
  check_washout_behind(before, after, today, reported, edit tx)
}

// A change may report a washout, and with it a halt, which is either in the village of today's stop
// as the change leaves it, or elsewhere.
type Reported = nothing | washout_alone | halt_at_stop | halt_elsewhere

fn what_was_reported(before: State, after: State, today: Date) -> Reported {
  if not has_new_report(before, after, _ => true) { return :nothing }
  if not has_new_report(before, after, it => it.halt_at is not none) { return :washout_alone }
  village = after.stops.get(today)?.village
  if has_new_report(before, after, it => it.halt_at == village) { return :halt_at_stop }
  :halt_elsewhere
}

fn has_new_report(before: State, after: State, matches: fn(Washout) -> Bool) -> Bool {
  not after.roads.all_changes(before.roads, (_, was, now) => {
    not (now?.washout is some(washout) and washout != was?.washout and matches(washout))
  })
}

fn check_todays_stop(before: State, after: State, today: Date, reported: Reported, edit tx: Tx) {
  (was, now) = (before.stops.get(today), after.stops.get(today))
  if was?.village == now?.village and was?.purpose == now?.purpose { return }

  tx.guard_rule("only a washout changes today's stop", reported is not :nothing)
  tx.guard_rule(
    "today's stop gives way only if it's out of reach, or the crew halts elsewhere",
    (reported is :halt_at_stop and may_follow_from_halt(before, after, today))
      or reach.is_todays_stop_cut_off(before, after, today),
  )
  tx.guard_rule(
    "only the crew moves a halt that they've named",
    reported is :halt_at_stop or before.named_halt_on != today,
  )
}

// Naming a halt can bring back a show that was taken off today. Otherwise it can only take the van
// to another village, with no show but a firm one.
fn may_follow_from_halt(before: State, after: State, today: Date) -> Bool {
  stop = after.stops.get(today) else return false
  if stop.has_show() and before.taken_off.get(stop.village) == today { return true }
  stop.purpose is :halt | :firm and before.stops.get(today)?.village != stop.village
}

// The rules about today's stop rely on these notes of what earlier reports did.
fn check_notes_of_today(before: State, after: State, today: Date, reported: Reported, edit tx: Tx) {
  named_on = match reported {
    :halt_at_stop | :halt_elsewhere => some(today)
    :nothing | :washout_alone => before.named_halt_on
  }

  tx.guard_rule(
    "a halt is noted as named exactly when a report names one",
    after.named_halt_on == named_on
      or (after.named_halt_on == today and before.has_halt_in_washout(today)),
  )

  planned = before.stops.get(today)
  tx.guard_rule(
    "only today's show is noted as taken off",
    after.taken_off.all_changes(before.taken_off, (id, _, date) => {
      date == today and planned?.village == id and planned?.has_show() == true
    }),
  )
}

fn check_washout_behind(before: State, after: State, today: Date, reported: Reported, edit tx: Tx) {
  tx.guard_rule(
    "with a washout behind the van, only the crew changes today's route",
    before.stops.get(today)?.route == after.stops.get(today)?.route
      or reported is :halt_at_stop
      or not after.has_washout_behind(today),
  )
  tx.guard_rule(
    "a washout behind the van doesn't go with its road",
    not before.stops.has(today) or after.roads.all_changes(before.roads, (_, was, now) => {
      now is not none or was?.has_washout_behind(today) != true
    }),
  )
}

// Returns whether anything that the itinerary depends on was added, edited or removed.
pub fn changes_plan(before: State, after: State) -> Bool {
  after.tour != before.tour
    or has_changed(before.villages, after.villages)
    or has_changed(before.roads, after.roads)
    or has_changed(before.stops, after.stops)
    or has_changed(before.visits, after.visits)
    or has_changed(before.rests, after.rests)
}

// These rules read the whole itinerary.
pub inline fn check_plan(before: State, after: State, today: Date, edit tx: Tx) {
  // The checks after this one look up the villages that the roads and the stops name.
  tx.guard_rule(
    "the base, the roads and the remaining stops are on the map",
    audit.is_on_map(after, today),
  )
  if tx.broken_rule is not none { return }

  blocks_visit = not audit.keeps_firm_stops(before, after, today)
  check_losses(before, after, today, blocks_visit, edit tx)
  check_stops(after, today, edit tx)
  tx.guard_rule(
    "a visit is blocked only if the van can't make it",
    not blocks_visit or reach.blocks_only_unreachable(before, after, today),
  )

  // These need an itinerary that has passed the others.
  if tx.broken_rule is not none { return }
  tx.guard_rule("the van halts only if no show would fit", halts.are_all_needed(after, today))
  tx.guard_rule(
    "the van drives to a halt only if staying put wouldn't be better",
    not halts.has_needless_drive(after, today),
  )
  tx.guard_rule(
    "the van keeps the most visits that it can, then rests, and then the largest crowd",
    not blocks_visit or blocking.keeps_most(before, after, today),
  )
}

// Which changes may cost a visit or a fixed rest.
inline fn check_losses(before: State, after: State, today: Date, blocks_visit: Bool, edit tx: Tx) {
  // A road that's added can't cut anything off.
  keeps_old_roads = after.roads.all_changes(before.roads, (_, was, _) => was is none)
  may_block = not keeps_old_roads and after.tour == before.tour
  tx.guard_rule(
    "only a road can take a firm visit off the itinerary",
    may_block or not blocks_visit,
  )
  tx.guard_rule(
    "only a road can block a fixed rest",
    may_block or audit.keeps_confirmed_rests(before, after, today),
  )
  tx.guard_rule(
    "no visit after today is left outside the tour",
    not before.would_strand_visit(after.tour, today),
  )
}

// What any itinerary has to be like, whichever change led to it.
inline fn check_stops(after: State, today: Date, edit tx: Tx) {
  tx.guard_rule("each firm stop is a visit that was asked for", audit.matches_visits(after, today))
  tx.guard_rule("each day of the tour has one stop", audit.has_one_stop_a_day(after, today))
  tx.guard_rule("each stop is within a day's drive on open roads", audit.is_drivable(after, today))
  tx.guard_rule(
    "no village has two shows within its waiting period",
    audit.keeps_waiting_periods(after, today),
  )
  tx.guard_rule("each show has its day's crowd", audit.has_right_crowds(after, today))
  tx.guard_rule("the crew never works past the limit", audit.keeps_work_limit(after, today))
  tx.guard_rule("the crew never works on a fixed rest's date", audit.keeps_rest_dates(after, today))
}

// Returns whether a row was added, edited or removed.
fn has_changed<K: store.SavedKey, V: Equal + Copy + Owned, By: store.Indexes<K, V>>(
  before: store.Table<K, V, store.InMemory, By>,
  after: store.Table<K, V, store.InMemory, By>,
) -> Bool {
  not after.all_changes(before, (_, _, _) => false)
}
