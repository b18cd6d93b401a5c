// What has to be true of the service after each action of a history, going by the model.
import /src/helpers { march }
import /src/state { State }
import ./model {
  all_ends, crowd, DrawnReport, fixed_in, has_market, key_of, last_day, Model, no_end, place_of,
  place_on, places, shows_in, stop_on, Wanted, Way, ways, work_days,
}

// What the checks need to know of an action. The first two were accepted.
pub type Outcome = fixed_rest(Int) | reported(Way, DrawnReport) | other

// An action's outcome, with the model and the service as they were before it.
pub data Step { was: Model, before: State, outcome: Outcome }

pub fn check_step(model: Model, state: State, step: Step) {
  if step.outcome is :reported(way, drawn) {
    model.check_report(step.before, state, way, drawn)
  } else {
    model.check_todays_stop_kept(step.before, state)
  }

  model.check_past(step.before, state)
  model.check_map(state)
  model.check_stops(state)
  expect model.gives_rests(work_days(state))
  model.check_crowds(state)
  model.check_rests(state)
  model.check_what_was_kept(state, step)
}

fn Model.check_report(self, before: State, state: State, way: Way, drawn: DrawnReport) {
  // Today's route agrees with what the crew said, unless they're across and have named a halt.
  if @is_on_tour(@today) and drawn.already_crossed is some(is_across) {
    if not is_across or drawn.halt_at is none {
      expect @todays_roads(state).has(all_ends[way]) == is_across
    }
  }

  if drawn.halt_at is some(place) {
    purpose = @purpose_of_halt(before, place)
    expect place_on(state, @today) == place and stop_on(state, @today).purpose == purpose
  } else if @can_reach_todays_stop(before) {
    @check_todays_stop_kept(before, state)
  }
}

fn Model.check_todays_stop_kept(self, before: State, after: State) {
  (planned, current) = (before.stops.get(march(@today)), after.stops.get(march(@today)))
  expect planned?.village == current?.village and planned?.purpose == current?.purpose
}

fn Model.check_past(self, before: State, state: State) {
  for day, place in @named_halts { expect place_on(state, day) == place }
  for day in 1..@today {
    expect state.stops.get(march(day)) == before.stops.get(march(day))
    expect state.name_on(march(day)) == state.stops.get(march(day))?.village
  }
}

fn Model.check_map(self, state: State) {
  for place in 0..places { expect state.villages.has("{place}") == @is_known(place) }
  for way in 0..ways {
    expect state.roads.has(key_of(way)) == @roads.has(all_ends[way])
    closed =
      state.roads.get(key_of(way))?.washout.map(it => (it.from, it.through else march(no_end)))
    expect closed == @roads.get(all_ends[way])?.washout.map(days => (march(days.0), march(days.1)))
  }

  for stop in state.stops.all().from(march(@today)).values() {
    expect stop.route.all(id => @is_known(place_of(id)))
  }
}

fn Model.check_stops(self, state: State) {
  for day in @today..=last_day {
    expect state.stops.has(march(day)) == @is_on_tour(day)
    if not @is_on_tour(day) { continue }

    // It takes the quickest way, unless it has to keep to its route.
    (from, place, minutes) =
      (@start_of(state, day), place_on(state, day), stop_on(state, day).minutes)
    expect minutes <= @tour.minutes and @can_drive_in(from, place, day, minutes)
    if day > @today or not @has_washout_behind() {
      expect minutes == 0 or not @can_drive_in(from, place, day, minutes - 1)
    }

    // A blocked visit keeps its waiting period too.
    shows = shows_in(state, place)
    if shows.has(day) {
      expect has_market(place, day)
      expect (shows + @fixed_shows(state, place)).all(
        other => other == day or (day - other).abs() > @waiting[place]
      )
    }
  }
}

// Each show has its day's crowd, and after today the van halts only if no show would fit. A blocked
// visit is in a show's way only until its own day comes.
fn Model.check_crowds(self, state: State) {
  for day in max(@today, @tour.first)..=@tour.last {
    stop = stop_on(state, day)
    expect stop.audience == if stop.purpose is :halt { 0 } else { crowd(place_on(state, day), day) }
    if stop.purpose is not :halt or day == @today { continue }
    for place in 0..places {
      held = shows_in(state, place) + @fixed_shows(state, place)
      fits = has_market(place, day)
        and held.all(other => (day - other).abs() > @waiting[place])
        and @can_drive(@start_of(state, day), place, day)
        and (day == @tour.last or @can_drive(place, place_on(state, day + 1), day + 1))
        and @gives_rests(@work_days_with_show(state, place, day))
      expect not fits
    }
  }
}

// The show may add a drive to the next day, or save one.
fn Model.work_days_with_show(self, state: State, place: Int, day: Int) -> List<Int> {
  others = work_days(state).filter(other => other != day + 1) + [day]
  works_next = day < @tour.last
    and (stop_on(state, day + 1).purpose != :halt or place_on(state, day + 1) != place)
  if works_next { others + [day + 1] } else { others }
}

// Visits stay as they were booked, and one is blocked only if the van can't make it.
fn Model.check_visits(self, state: State, rest_days: [Int]) {
  expect state.visits.size() == @visits.size
  expect state.proposals.size() == @visits.count(booked => booked.proposed is not none)
  confirmed = @confirmed(state)
  for booked in @visits {
    expect state.visits.get(booked.id) == booked.visit()
    expect state.proposals.get(booked.id) == booked.proposed.map(day => march(day))
    if confirmed.has(booked) {
      expect place_on(state, booked.day) == booked.place
    } else if booked.day > @today {
      expect not @can_make(state, confirmed + [booked], rest_days)
    }
  }
}

// So it is with fixed rests.
fn Model.check_rests(self, state: State) {
  expect state.rests.size() == @rests.size
  confirmed = @confirmed_rests(state)
  for day, place in @rests {
    expect state.rests.get(march(day)) == fixed_in(place)
    if day <= @today { continue }
    expect state.rests_as_asked_on(march(day)) == confirmed.has(day)
    expect confirmed.has(day) or not @can_make(state, @confirmed(state), confirmed + [day])
  }
}

fn Model.check_what_was_kept(self, state: State, step: Step) {
  (confirmed, others) = @confirmed_and_others(step)
  first_open = @first_open_day(step)

  // A rest that has only now come back is no reason for a visit to be blocked.
  kept = @kept_of(state, confirmed)
  @check_visits(state, kept.rest_days)

  // As few confirmed visits are blocked as can be, then as few confirmed rests, and then as small a
  // crowd. After that, the same goes for what stays blocked.
  expect kept.tally() == @most_of(state, confirmed, first_open)
  expect (kept.tally(), @kept_of(state, others).tally())
    == @best_of(state, confirmed, others, @today + 1)

  // If today was planned again, its visit is left out only if the van can't make it. A day that has
  // just come was planned before it was today, and so within the limit.
  if first_open == @today and @todays_visit(state) is some(booked) {
    with_todays = Wanted { ..kept, visits: @confirmed(state) + [booked] }
    when_planned = Model { ..self, today: step.was.today }
    expect state.is_firm_on(march(@today))
      == (when_planned.most_of(state, with_todays, @today) == with_todays.tally())
  }
}

// Splits the visits and rests after today into those that the step had to keep if it could, and
// those that were blocked before it. A blocked visit that has been moved is one of the first.
fn Model.confirmed_and_others(self, step: Step) -> (Wanted, Wanted) {
  was_blocked = step.was.visits.filter(booked => not step.before.is_firm_on(march(booked.day)))
  coming = @visits.filter(booked => booked.day > @today)
  returning = coming.filter(it => was_blocked.any(was => was.id == it.id and was.day == it.day))

  var confirmed_rests = step.was.confirmed_rests(step.before)
  if step.outcome is :fixed_rest(day) { confirmed_rests.push_unique(day) }
  rest_days = @rests.keys().filter(day => day > @today)

  confirmed = Wanted {
    visits: coming.filter(booked => not returning.has(booked)),
    rest_days: rest_days.filter(day => confirmed_rests.has(day)),
  }

  others = Wanted {
    visits: returning,
    rest_days: rest_days.filter(day => not confirmed_rests.has(day)),
  }

  (confirmed, others)
}

// Returns the first day that the step was free to plan again.
fn Model.first_open_day(self, step: Step) -> Int {
  is_cut_off = step.outcome is :reported(_, drawn)
    and drawn.halt_at is none
    and not @can_reach_todays_stop(step.before)
  if is_cut_off { @today } else { step.was.today + 1 }
}
