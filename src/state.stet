// The stored data, and the rules that every change to it has to pass.
import time { Date }
import server/saved_state { Tx }
import server/store
import ./access
import ./audit
import ./blocking
import ./calendar
import ./halts
import ./promises
import ./reach
import ./road { Road, Washout }
import ./tour { FixedRest, Stop, Tour }
import ./village { Village }
import ./visit { Visit, VisitIndexes }

pub type State {
  pub villages: store.Table<Text, Village> = store.Table(),
  pub roads: store.Table<(Text, Text), Road> = store.Table(),  // by `road.between`
  pub tour: Tour? = none,
  pub stops: store.Table<Date, Stop> = store.Table(),  // of this tour and all earlier ones
  pub visits: store.Table<Text, Visit, store.InMemory, VisitIndexes> = store.Table(),
  pub proposals: store.Table<Text, Date> = store.Table(),   // a planner's new date, by visit
  pub rests: store.Table<Date, FixedRest> = store.Table(),  // of this tour only

  // By village, the latest day on which a washout report took its show off that day.
  pub taken_off: store.Table<Text, Date> = store.Table(),

  // The latest day on which the crew named their halt. It outlasts the report that named it.
  pub named_halt_on: Date? = none,

  // By a past stop's date and village, the name that the village had when it was removed.
  pub former_names: store.Table<(Date, Text), Text> = store.Table(),

  // The first day that was open in the latest planning. Visits from then on held their waiting
  // periods. It's none in data from before this was kept.
  pub planned_from: Date? = none,
}

pub State is store.Tables

// Returns a village that's known to be on the map. A visit, a fixed rest or a past stop may name
// one that has been removed.
pub fn State.village(self, id: Str) -> Village {
  @villages.get(id) else panic("that village is on the map")
}

// Returns the name that the itinerary shows for this day's stop.
pub fn State.name_on(self, date: Date) -> Text? {
  id = (try @stops.get(date)).village
  if @former_names.get((date, id)) is some(name) { return name }
  (try @villages.get(id)).name
}

pub fn State.visit_on(self, date: Date) -> Visit? { (try @visits.find(it => it.date, date)).1 }

// Returns whether the itinerary has the firm visit on this date.
pub fn State.is_firm_on(self, date: Date) -> Bool { @stops.get(date)?.purpose == :firm }

// Returns whether a rest is fixed for this date, and the itinerary has it as it was asked for.
pub fn State.rests_as_asked_on(self, date: Date) -> Bool {
  fixed = @rests.get(date) else return false
  stop = @stops.get(date) else return false
  stop.is_rest() and (fixed.village is none or fixed.village == stop.village)
}

// Returns how many working days in a row end with this date. A day with no stop is a rest.
pub fn State.days_worked(self, through: Date) -> Size {
  claim result == promises.days_in_a_row(self, through)

  var count = 0, date = through
  while @stops.get(date)?.is_rest() == false {
    invariant count >= 0
      and count + promises.days_in_a_row(self, date) == promises.days_in_a_row(self, through)

    count += 1
    date = calendar.previous_day(date)
  }

  count
}

pub fn State.has_washout_behind(self, today: Date) -> Bool {
  @roads.all().values().any(way => way.has_washout_behind(today))
}

// Returns whether one of today's washouts names today's stop as the crew's halt. That's the only
// sign of a named halt in data from an earlier release.
pub fn State.has_halt_in_washout(self, today: Date) -> Bool {
  stop = @stops.get(today) else return false
  @roads.all().values().any(way => {
    way.washout is some(washout) and washout.from >= today and washout.halt_at == stop.village
  })
}

// Returns whether a visit after today, confirmed or not, is on the current tour but not on this
// one.
pub fn State.would_strand_visit(self, new: Tour?, today: Date) -> Bool {
  claim result == promises.strands_visit(self, new, today)

  current = @tour else return false
  @visits.all().values().any(booked => {
    booked.date > today and current.includes(booked.date) and new?.includes(booked.date) != true
  })
}

pub const database = saved_state.Database<State>.new()

// The tour is planned inside a change, which these keep short.
pub const max_villages = 500
pub const max_roads = 2_000

fn differs_only_in_washout(was: Road?, now: Road?) -> Bool {
  was is some(earlier)
    and now is some(later)
    and later == Road { ..earlier, washout: later.washout }
}

fn has_new_report(before: State, after: State, matches: fn(Washout) -> Bool) -> Bool {
  not after.roads.all_changes(before.roads, (_, was, now) => {
    not (now?.washout is some(washout) and washout != was?.washout and matches(washout))
  })
}

// Returns whether anything that the itinerary depends on was added, edited or removed.
fn changes_plan(before: State, after: State) -> Bool {
  after.tour != before.tour
    or not after.villages.all_changes(before.villages, (_, _, _) => false)
    or not after.roads.all_changes(before.roads, (_, _, _) => false)
    or not after.stops.all_changes(before.stops, (_, _, _) => false)
    or not after.visits.all_changes(before.visits, (_, _, _) => false)
    or not after.rests.all_changes(before.rests, (_, _, _) => false)
}

pub State is saved_state.Stored {
  keeps_members = true
  keeps_jobs = true

  fn rules(before: State, after: State, edit tx: Tx) {
    claim if tx.broken_rule is none and changes_plan(before, after) {
      promises.are_kept(after, calendar.today(old tx.now))
        and (promises.firm_stops_kept(before, after, calendar.today(old tx.now))
          or promises.only_unreachable_dropped(before, after, calendar.today(old tx.now)))
        and not promises.strands_visit(before, after.tour, calendar.today(old tx.now))
    }

    // A new table won't compile until it's listed here.
    State {
      villages,
      roads,
      tour,
      stops,
      visits,
      proposals,
      rests,
      taken_off,
      named_halt_on,
      former_names,
      planned_from: _,
    } = after

    is_planner = access.role_of(tx.role) is :planner
    is_crew = access.role_of(tx.role) is :crew
    tx.guard_rule(
      "only a planner changes villages",
      villages.all_changes(before.villages, (_, _, _) => is_planner),
    )
    tx.guard_rule(
      "there are at most 500 villages",
      villages.size() <= max_villages,
      message: "There can be at most 500 villages.",
    )
    tx.guard_rule(
      "only a planner changes roads, apart from the crew's washouts",
      roads.all_changes(
        before.roads,
        (_, was, now) => is_planner or (is_crew and differs_only_in_washout(was, now)),
      ),
    )
    tx.guard_rule(
      "there are at most 2,000 roads",
      roads.size() <= max_roads,
      message: "There can be at most 2,000 roads.",
    )
    tx.guard_rule("only a planner changes the tour", tour == before.tour or is_planner)
    tx.guard_rule(
      "only a planner changes fixed rests",
      rests.all_changes(before.rests, (_, _, _) => is_planner),
    )

    only_own = visits.all_changes(before.visits, (_, was, now) => {
      (was is none or was?.distributor == tx.user_id)
        and (now is none or now?.distributor == tx.user_id)
    })

    kept_only_own = tx.keeps_rule("only its distributor books, moves or cancels a visit", only_own)
    proved require kept_only_own
    tx.guard_rule(
      "only a planner proposes a date",
      proposals.all_changes(before.proposals, (_, _, date) => date is none or is_planner),
    )

    today = calendar.today(tx.now)
    past_is_fixed = stops.all_changes(before.stops, (date, _, _) => date >= today)
    kept_past_is_fixed = tx.keeps_rule("days that have passed never change", past_is_fixed)
    proved require kept_past_is_fixed

    removes_village = not villages.all_changes(before.villages, (_, _, now) => now is not none)
    may_lose_names =
      removes_village or not former_names.all_changes(before.former_names, (_, _, _) => false)
    tx.guard_rule(
      "a past stop keeps its name when its village is removed",
      not may_lose_names
        or stops.all()
          .before(today)
          .keys()
          .all(date => after.name_on(date) == before.name_on(date)),
    )

    begun_stay =
      visits.all_old_rows(before.visits, was => was.date > today or not before.is_firm_on(was.date))
    kept_begun_stay =
      tx.keeps_rule("a visit that the van has set out for never changes", begun_stay)
    proved require kept_begun_stay

    are_confirmed = visits.all_changes(before.visits, (_, _, now) => {
      wanted = now else return true
      wanted.date > today and after.is_firm_on(wanted.date)
    })

    kept_are_confirmed =
      tx.keeps_rule("a visit is accepted only onto the itinerary, after today", are_confirmed)
    proved require kept_are_confirmed

    tx.guard_rule(
      "a rest is fixed only onto the itinerary, after today, on a date with no visit",
      rests.all_changes(before.rests, (date, _, now) => {
        now is none
          or (date > today and after.rests_as_asked_on(date) and after.visit_on(date) is none)
      }),
    )

    (planned, current) = (before.stops.get(today), stops.get(today))
    keeps_todays_stop =
      planned?.village == current?.village and planned?.purpose == current?.purpose
    tx.guard_rule(
      "only a washout changes today's stop",
      keeps_todays_stop or has_new_report(before, after, _ => true),
    )
    crew_named_it = has_new_report(before, after, washout => washout.halt_at == current?.village)
    is_crews_halt = crew_named_it
      and current?.purpose is some(:halt | :firm)
      and current?.village != planned?.village
    is_brought_back = crew_named_it
      and current is some(show)
      and show.has_show()
      and before.taken_off.get(show.village) == today
    tx.guard_rule(
      "today's stop gives way only if it's out of reach, or the crew halts elsewhere",
      keeps_todays_stop
        or is_crews_halt
        or is_brought_back
        or reach.is_todays_stop_cut_off(before, after, today),
    )
    tx.guard_rule(
      "only the crew moves a halt that they've named",
      keeps_todays_stop or crew_named_it or before.named_halt_on != today,
    )
    names_halt = has_new_report(before, after, washout => washout.halt_at is not none)
    tx.guard_rule(
      "a halt is noted as named exactly when a report names one",
      named_halt_on == (if names_halt { some(today) } else { before.named_halt_on })
        or (named_halt_on == today and before.has_halt_in_washout(today)),
    )
    tx.guard_rule(
      "only today's show is noted as taken off",
      taken_off.all_changes(before.taken_off, (id, _, date) => {
        date == today and planned?.village == id and planned?.has_show() == true
      }),
    )
    tx.guard_rule(
      "with a washout behind the van, only the crew changes today's route",
      planned?.route == current?.route or crew_named_it or not after.has_washout_behind(today),
    )
    tx.guard_rule(
      "a washout behind the van doesn't go with its road",
      planned is none or roads.all_changes(before.roads, (_, was, now) => {
        now is not none or was?.has_washout_behind(today) != true
      }),
    )

    // The rest read the whole itinerary, which a login has no need to wait for.
    if not changes_plan(before, after) { return }

    // The checks after this one look up the villages that the roads and the stops name.
    tx.guard_rule(
      "the base, the roads and the remaining stops are on the map",
      audit.is_on_map(after, today),
    )
    if tx.broken_rule is not none { return }

    are_roads_unchanged = roads.all_old_rows(before.roads, _ => false)
    keeps_firm_stops = audit.keeps_firm_stops(before, after, today)
    tx.guard_rule(
      "only a road can take a firm visit off the itinerary",
      keeps_firm_stops or (not are_roads_unchanged and tour == before.tour),
    )
    tx.guard_rule(
      "only a road can block a fixed rest",
      audit.keeps_confirmed_rests(before, after, today)
        or (not are_roads_unchanged and tour == before.tour),
    )
    tx.guard_rule(
      "no visit after today is left outside the tour",
      not before.would_strand_visit(tour, today),
    )
    tx.guard_rule(
      "each firm stop is a visit that was asked for",
      audit.matches_visits(after, today),
    )
    tx.guard_rule("each day of the tour has one stop", audit.has_one_stop_a_day(after, today))
    tx.guard_rule(
      "each stop is within a day's drive on open roads",
      audit.is_drivable(after, today),
    )
    tx.guard_rule(
      "no village has two shows within its waiting period",
      audit.keeps_waiting_periods(after, today),
    )
    tx.guard_rule("each show has its day's crowd", audit.has_right_crowds(after, today))
    tx.guard_rule("the crew never works past the limit", audit.keeps_work_limit(after, today))
    tx.guard_rule(
      "the crew never works on a fixed rest's date",
      audit.keeps_rest_dates(after, today),
    )
    tx.guard_rule(
      "a visit is blocked only if the van can't make it",
      keeps_firm_stops or reach.blocks_only_unreachable(before, after, today),
    )

    // These need an itinerary that has passed the others.
    if tx.broken_rule is not none { return }
    tx.guard_rule("the van halts only if no show would fit", halts.are_all_needed(after, today))
    tx.guard_rule(
      "the van drives to a halt only if staying put wouldn't be better",
      not halts.has_needless_drive(after, today),
    )
    tx.guard_rule(
      "the van keeps the most visits that it can, then rests, and then the largest crowd",
      keeps_firm_stops or blocking.keeps_most(before, after, today),
    )
  }
}
