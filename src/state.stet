// The stored data. Every change to it has to pass `State.rules`, at the end of this file.
import time { Date }
import server/saved_state { Tx }
import server/store
import ./calendar
import ./promises
import ./road { Road }
import ./rules
import ./tour { FixedRest, Stop, Tour }
import ./village { Village }
import ./visit { Visit, VisitIndexes }

pub type State {
  pub villages: store.Table<Text, Village> = store.Table(),
  pub roads: store.Table<(Text, Text), Road> = store.Table(),  // by `road.between`
  pub tour: Tour? = none,
  pub stops: store.Table<Date, Stop> = store.Table(),  // of this tour and all earlier ones
  pub visits: store.Table<Text, Visit, store.InMemory, VisitIndexes> = store.Table(),
  pub proposals: store.Table<Text, Date> = store.Table(),   // a planner's new date, by visit
  pub rests: store.Table<Date, FixedRest> = store.Table(),  // of this tour only

  // By village, the latest day on which a washout report took its show off that day.
  pub taken_off: store.Table<Text, Date> = store.Table(),

  // The latest day on which the crew named their halt. It outlasts the report that named it.
  pub named_halt_on: Date? = none,

  // By a past stop's date and village, the name that the village had when it was removed.
  pub former_names: store.Table<(Date, Text), Text> = store.Table(),

  // The first day that was open in the latest planning. Visits from then on held their waiting
  // periods. It's none in data from before this was kept.
  pub planned_from: Date? = none,
}

pub State is store.Tables

// Returns a village that's known to be on the map. A visit, a fixed rest or a past stop may name
// one that has been removed.
pub fn State.village(self, id: Str) -> Village {
  @villages.get(id) else panic("that village is on the map")
}

// Returns the name that the itinerary shows for this day's stop.
pub fn State.name_on(self, date: Date) -> Text? {
  id = (try @stops.get(date)).village
  if @former_names.get((date, id)) is some(name) { return name }
  (try @villages.get(id)).name
}

// Returns the village that the van sets out from on this day of the tour.
pub fn State.start_of(self, tour: Tour, date: Date) -> Text {
  if date == tour.first_day { return tour.base }
  (@stops.get(calendar.previous_day(date)) else panic("each day of a tour has a stop")).village
}

pub fn State.visit_on(self, date: Date) -> Visit? { (try @visits.find(it => it.date, date)).1 }

// Returns whether the itinerary has the firm visit on this date.
pub fn State.is_firm_on(self, date: Date) -> Bool { @stops.get(date)?.purpose == :firm }

// Returns whether a rest is fixed for this date, and the itinerary has it as it was asked for.
pub fn State.rests_as_asked_on(self, date: Date) -> Bool {
  claim result == promises.is_confirmed_rest(self, date)

  fixed = @rests.get(date) else return false
  stop = @stops.get(date) else return false
  stop.is_rest() and (fixed.village is none or fixed.village == stop.village)
}

// Returns how many working days in a row end with this date. A day with no stop is a rest.
pub fn State.days_worked(self, through: Date) -> Size {
  claim result == promises.days_in_a_row(self, through)

  var count = 0, date = through
  while @stops.get(date)?.is_rest() == false {
    invariant count >= 0
      and count + promises.days_in_a_row(self, date) == promises.days_in_a_row(self, through)

    count += 1
    date = calendar.previous_day(date)
  }

  count
}

pub fn State.has_washout_behind(self, today: Date) -> Bool {
  @roads.all().values().any(way => way.has_washout_behind(today))
}

// Returns whether one of today's washouts names today's stop as the crew's halt. That's the only
// sign of a named halt in data from an earlier release.
pub fn State.has_halt_in_washout(self, today: Date) -> Bool {
  stop = @stops.get(today) else return false
  @roads.all().values().any(way => {
    way.washout is some(washout) and washout.from >= today and washout.halt_at == stop.village
  })
}

// Returns whether a visit after today, confirmed or not, is on the current tour but not on this
// one.
pub fn State.would_strand_visit(self, new: Tour?, today: Date) -> Bool {
  claim result == promises.strands_visit(self, new, today)

  current = @tour else return false
  @visits.all().values().any(booked => {
    booked.date > today and current.includes(booked.date) and new?.includes(booked.date) != true
  })
}

pub const database = saved_state.Database<State>.new()

pub State is saved_state.Stored {
  keeps_members = true
  keeps_jobs = true

  fn rules(before: State, after: State, edit tx: Tx) {
    claim if tx.broken_rule is none and rules.changes_plan(before, after) {
      promises.are_kept(after, calendar.today(old tx.now))
        and (promises.firm_stops_kept(before, after, calendar.today(old tx.now))
          or promises.only_unreachable_dropped(before, after, calendar.today(old tx.now)))
        and not promises.strands_visit(before, after.tour, calendar.today(old tx.now))
    }

    // A new field won't compile until it's listed here. Give it its rules in rules.stet first.
    State {
      villages: _,
      roads: _,
      tour: _,
      stops: _,
      visits: _,
      proposals: _,
      rests: _,
      taken_off: _,
      named_halt_on: _,
      former_names: _,
      planned_from: _,
    } = after

    today = calendar.today(tx.now)

    // These four are also proved of every route.
    kept_only_own = tx.keeps_rule(
      "only its distributor books, moves or cancels a visit",
      rules.changes_only_own_visits(before, after, tx.user_id),
    )
    proved require kept_only_own

    kept_past_is_fixed = tx.keeps_rule(
      "days that have passed never change",
      rules.keeps_past_stops(before, after, today),
    )
    proved require kept_past_is_fixed

    kept_begun_stay = tx.keeps_rule(
      "a visit that the van has set out for never changes",
      rules.keeps_begun_visits(before, after, today),
    )
    proved require kept_begun_stay

    kept_are_confirmed = tx.keeps_rule(
      "a visit is accepted only onto the itinerary, after today",
      rules.confirms_new_visits(before, after, today),
    )
    proved require kept_are_confirmed

    rules.check_roles(before, after, edit tx)
    rules.check_sizes(after, edit tx)
    rules.check_past_names(before, after, today, edit tx)
    rules.check_new_rests(before, after, today, edit tx)
    rules.check_today(before, after, today, edit tx)

    // A change such as a login has no need to wait for the whole itinerary to be read.
    if rules.changes_plan(before, after) { rules.check_plan(before, after, today, edit tx) }
  }
}
