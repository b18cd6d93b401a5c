// Runs a history. Each action is taken in both the service and the model, and has to get the
// model's answer. The first tour runs from the 2nd to the 9th.
import error
import server/saved_state
import /src/access { Role }
import /src/booking
import /src/calendar { DayOfYear, Season, Weekday }
import /src/helpers { march }
import /src/map_edits
import /src/planning
import /src/rests
import /src/state { State }
import /src/tour { Tour, WorkDays }
import /src/tour_edits
import /src/upgrades
import /src/village { Market, Village }
import /src/washouts { Report }
import ./checks { check_step, Outcome, Step }
import ./model {
  all_ends, AnyPlace, Booked, crowd, Day, DrawnReport, fixed_in, has_market, key_of, last_day,
  Model, ModelRoad, ModelTour, Place, place_on, places, Small, stop_on, Way,
}

pub type Action =
  | book(Place, Day)
  | move(Small, Day)
  | cancel(Small)
  | propose(Small, Day)
  | agree(Small)
  | new_tour(Place, Day, Day)
  | change_tour(Day, Small)
  | set_limit(Small)  // 0 lifts it.
  | fix_rest(Day, Place?)
  | remove_rest(Day)
  | set_road(Way, Small, (Day, Day)?)
  | remove_road(Way)
  | wash_out(Way, DrawnReport)
  | reopen(Way)
  | set_waiting(Place, Small)  // This also adds a village that was removed.
  | remove_village(AnyPlace)
  | sleep

pub fn run_history(actions: [Action]) {
  tour = ModelTour { base: 0, first: 2, last: 9, minutes: 4 }
  var state = State {}, model = Model { tour }
  for place in 0..places { state.villages.put("{place}", new_village(place, 2)) }
  model.set_tour(edit state, tour)
  for way in 0..3 { model.set_road(edit state, way, 3, none) }
  for index, action in actions {
    (was, before) = (copy model, copy state)
    outcome = model.act(edit state, action, "{index}")
    check_step(model, state, Step { was, before, outcome })
  }
}

// Takes an action in both the service and the model, and expects the model's answer to it.
fn Model.act(edit self, edit state: State, action: Action, id: Str) -> Outcome {
  if @is_on_tour(@today) and stop_on(state, @today).purpose is not :halt {
    @maybe_given.add((@today, place_on(state, @today)))
  }

  match action {
    :book(place, day) => @book(edit state, Booked { id, place, day })
    :move(index, day) => @move(edit state, index, day)
    :cancel(index) => @cancel(edit state, index)
    :propose(index, day) => @propose(edit state, index, day)
    :agree(index) => if @visits.get(index)?.proposed is some(day) { @move(edit state, index, day) }
    :new_tour(base, first, last) => @set_tour(edit state, ModelTour { ..@tour, base, first, last })
    :change_tour(last, extra) =>
      @set_tour(edit state, ModelTour { ..@tour, last, minutes: 3 + extra })
    :set_limit(days) =>
      @set_tour(edit state, ModelTour { ..@tour, limit: if days == 0 { none } else { Int(days) } })
    :fix_rest(day, place) => if @fix_rest(edit state, day, place.map(it => Int(it))) {
      return :fixed_rest(day)
    }
    :remove_rest(day) => @remove_rest(edit state, day)
    :set_road(way, length, season) =>
      @set_road(edit state, way, length + 2, season.map(days => (Int(days.0), Int(days.1))))
    :remove_road(way) => @remove_road(edit state, way)
    :wash_out(way, drawn) => if @wash_out(edit state, way, drawn, id) {
      return :reported(way, drawn)
    }
    :reopen(way) => @reopen(edit state, way)
    :set_waiting(place, days) => @set_waiting(edit state, place, days)
    :remove_village(place) => @remove_village(edit state, place)
    :sleep => @sleep(edit state)
  }

  :other
}

// Makes a change as the store would. Returns the refusal's code or status, or "" if it's accepted.
fn Model.change(
  self,
  edit state: State,
  by: Role,
  make_edit: fn(edit State) fails error.Error,
) -> Text {
  var after = copy state, tx = saved_state.fake_tx("ann", march(@today).start_of_day(), by.rank)
  make_edit(edit after) catch refusal {
    return if refusal.status == 409 { refusal.client_code() } else { "{refusal.status}" }
  }

  saved_state.run_rules(state, after, edit tx)
  expect (tx.broken_rule?.text() else "") == ""
  state = after
  ""
}

fn Model.book(edit self, edit state: State, new: Booked) {
  expected = @answer_to_request(state, new)
  expect @change(
    edit state,
    :distributor,
    it => booking.book(edit it, new.id, new.visit(), march(@today)),
  ) == expected
  if expected == "" { @visits.push(new) }
}

fn Model.move(edit self, edit state: State, index: Int, day: Int) {
  current = copy (@visits.get(index) else return)
  expected = @answer_to_move(state, current, day)
  expect @change(edit state, :distributor, it => {
    booking.move(edit it, current.id, current.visit(), march(day), march(@today))
  }) == expected

  if expected == "" { @visits[index] = Booked { ..current, day, proposed: none } }
}

// A proposal gets the answer that the move would, and changes no stop.
fn Model.propose(edit self, edit state: State, index: Int, day: Int) {
  current = copy (@visits.get(index) else return)
  expected = if day == current.day { "400" } else { @answer_to_move(state, current, day) }
  stops = state.stops.all().to_list()
  expect @change(edit state, :planner, it => {
    booking.propose(edit it, current.id, current.visit(), march(day), march(@today))
  }) == expected

  expect state.stops.all().to_list() == stops
  if expected == "" { @visits[index].proposed = day }
}

fn Model.cancel(edit self, edit state: State, index: Int) {
  current = copy (@visits.get(index) else return)
  expected = if @has_begun(state, current) { "begun" } else { "" }
  expect @change(edit state, :distributor, it => {
    booking.cancel(edit it, current.id, current.visit(), march(@today))
  }) == expected

  if expected == "" { _ = @visits.remove(index) }
}

fn Model.set_tour(edit self, edit state: State, new: ModelTour) {
  expected = @answer_to_tour(state, new)
  tour = Tour {
    base: "{new.base}",
    first_day: march(new.first),
    last_day: march(new.last),
    daily_minutes: new.minutes,
    max_work_days: new.limit.map(days => WorkDays(days)),
  }

  expect @change(edit state, :planner, it => tour_edits.set(edit it, tour, march(@today)))
    == expected
  if expected == "" { self = @with_tour(new) }
}

// Returns whether it was accepted.
fn Model.fix_rest(edit self, edit state: State, day: Int, place: Int?) -> Bool {
  (expected, wanted) = (@answer_to_rest(state, day, place), fixed_in(place))
  expect @change(edit state, :planner, it => rests.fix(edit it, march(day), wanted, march(@today)))
    == expected
  if expected == "" { @rests[day] = place }
  expected == ""
}

fn Model.remove_rest(edit self, edit state: State, day: Int) {
  expected = if not @rests.has(day) { "404" } else if day <= @today { "too_late" } else { "" }
  expect @change(edit state, :planner, it => rests.remove(edit it, march(day), march(@today)))
    == expected
  if expected == "" { _ = @rests.swap_remove(day) }
}

fn Model.edit_road(
  edit self,
  edit state: State,
  changed: Model,
  make_edit: fn(edit State) fails error.Error,
) {
  var expected = if @is_needed_today(state, changed) { "needed_today" } else { "" }
  if changed.roads.any(((one, other), _) => not @is_known(one) or not @is_known(other)) {
    expected = "404"
  }

  expect @change(edit state, :planner, make_edit) == expected
  if expected == "" { self = changed }
}

fn in_march(day: Int) -> DayOfYear { DayOfYear { month: 3, day: march(day).day } }

fn Model.set_road(edit self, edit state: State, way: Way, minutes: Int, season: (Int, Int)?) {
  var changed = copy self, closed = List<Season>()
  changed.roads[all_ends[way]] = ModelRoad {
    minutes,
    season,
    washout: @roads.get(all_ends[way])?.washout,
  }

  if season is some((first, last)) {
    closed.push(Season { from: in_march(first), through: in_march(last) })
  }

  @edit_road(edit state, changed, it => {
    map_edits.put_road(edit it, key_of(way), minutes, closed, march(changed.today))
  })
}

fn Model.remove_road(edit self, edit state: State, way: Way) {
  var changed = copy self
  if changed.roads.swap_remove(all_ends[way]) is none { return }
  @edit_road(
    edit state,
    changed,
    it => map_edits.remove_road(edit it, key_of(way), march(changed.today)),
  )
}

fn Model.set_waiting(edit self, edit state: State, place: Int, days: Int) {
  shows = @fixed_shows(state, place)
  has_clash = shows.any(one => one >= @today and shows.any(other => 0 < one - other <= days))
  expect @change(edit state, :planner, it => {
    map_edits.put_village(edit it, "{place}", new_village(place, days), march(@today))
  }) == if has_clash { "too_soon" } else { "" }

  if has_clash { return }
  @waiting[place] = days
  _ = @removed.swap_remove(place)
}

fn new_village(place: Int, waiting_days: Int) -> Village {
  var markets = List<Market>()
  for index, day in Weekday.all {
    if has_market(place, index + 1) {
      markets.push(Market { day, audience: crowd(place, index + 1) })
    }
  }

  Village { name: "{place}", waiting_days, markets }
}

fn Model.remove_village(edit self, edit state: State, place: Int) {
  var changed = copy self
  changed.removed.add(place)
  changed.roads.retain(((one, other), _) => one != place and other != place)
  expected = if not @is_known(place) {
    "404"
  } else if place == @tour.base {
    "in_use"
  } else if @is_needed_today(state, changed) {
    "needed_today"
  } else {
    ""
  }

  expect @change(edit state, :planner, it => {
    map_edits.remove_village(edit it, "{place}", march(@today))
  }) == expected

  if expected == "" { self = changed }
}

// Returns whether it was accepted.
fn Model.wash_out(edit self, edit state: State, way: Way, drawn: DrawnReport, id: Str) -> Bool {
  var changed = copy self
  edit washed_out = changed.roads.get(all_ends[way]) else return false
  washed_out.washout = @washout_after(washed_out.washout, drawn)
  expected = changed.answer_to_report(state, way, drawn)

  report = Report {
    through: drawn.days.map(days => march(@today + days)),
    already_crossed: drawn.already_crossed,
    halt_at: drawn.halt_at.map(place => "{place}"),
  }

  expect @change(edit state, :crew, it => {
    washouts.report(edit it, key_of(way), report, id, march(@today))
  }) == expected

  if expected != "" { return false }
  self = changed
  if drawn.halt_at is some(place) { @named_halts[@today] = place }
  true
}

fn Model.reopen(edit self, edit state: State, way: Way) {
  expected = if @roads.get(all_ends[way])?.washout is none { "404" } else { "" }
  expect @change(edit state, :crew, it => washouts.reopen(edit it, key_of(way), march(@today)))
    == expected
  if edit @roads.get(all_ends[way]) is some(repaired) { repaired.washout = none }
}

// The server's change at midnight has no caller. It leaves the plan alone unless a visit is blocked
// for the new day.
fn Model.sleep(edit self, edit state: State) {
  @today = min(@today + 1, last_day)
  stops = state.stops.all().to_list()
  expect @change(edit state, :newcomer, it => {
    planning.catch_up(edit it, march(@today))
    upgrades.mend(edit it, march(@today))
  }) == ""

  if state.is_firm_on(march(@today)) or not @visits.any(booked => booked.day == @today) {
    expect state.stops.all().to_list() == stops
  }
}
