// Runs generated histories against a plain model of the spec, which calls none of the planning
// code. Its days are days of March, and its first tour runs from the 2nd to the 9th.
import server/saved_state
import ./access { Role }
import ./calendar { DayOfYear, Season, Weekday }
import ./helpers { march }
import ./map_edits
import ./rests
import ./tour { FixedRest, Stop, Tour, WorkDays }
import ./tour_edits
import ./upgrades
import ./village { Market, Village }
import ./washouts { Report }

const places = 4
const last_day = 12  // No tour goes on after this.
const no_end = 99    // The last day of a washout whose end isn't known.

type Place = Size where it < places

// Most are unknown, or a history would soon have no map.
type AnyPlace = Size where it < 3 * places
type Day = Int where 1 <= it <= last_day
type Small = Int where 0 <= it <= 3

// The first three are the roads that a history starts with.
const all_ends = [(0, 1), (1, 2), (2, 3), (0, 2), (1, 3), (0, 3)]
const ways = all_ends.size
type Way = Size where it < ways

// `days` is how many more days the road is closed after today.
data DrawnReport { days: Small?, already_crossed: Bool?, halt_at: Place? }

type Action =
  | book(Place, Day)
  | move(Small, Day)
  | cancel(Small)
  | propose(Small, Day)
  | agree(Small)
  | new_tour(Place, Day, Day)
  | change_tour(Day, Small)
  | set_limit(Small)  // 0 lifts it.
  | fix_rest(Day, Place?)
  | remove_rest(Day)
  | set_road(Way, Small, (Day, Day)?)
  | remove_road(Way)
  | wash_out(Way, DrawnReport)
  | reopen(Way)
  | set_waiting(Place, Small)  // This also adds a village that was removed.
  | remove_village(AnyPlace)
  | sleep

data Booked { id: Text, place: Int, day: Int, proposed: Int? = none }
data ModelTour { base: Int, first: Int, last: Int, minutes: Int, limit: Int? = none }

// A season and a washout are each a first and a last day.
data ModelRoad { minutes: Int, season: (Int, Int)?, washout: (Int, Int)? }

data Model {
  today: Int = 1,
  tour: ModelTour,
  roads: Map<(Int, Int), ModelRoad> = Map(),  // The lower place is first.
  waiting: List<Int> = List.filled(places, 2),
  removed: Set<Int> = Set(),
  visits: List<Booked> = [],
  rests: Map<Int, Int?> = Map(),  // By day, the place that was asked for.

  // The crew may have given any show that was the stop on its own day. Each is a day and a place.
  maybe_given: Set<(Int, Int)> = Set(),

  named_halts: Map<Int, Int> = Map(),  // By day, where the crew last said they'd stay.
}

// Each village lacks a market on one day of the week.
fn has_market(place: Int, day: Int) -> Bool { (day - 1) % 7 != place + 1 }

fn crowd(place: Int, day: Int) -> Int {
  if has_market(place, day) { 10 + (day - 1) % 7 * place } else { 0 }
}

fn new_village(place: Int, waiting_days: Int) -> Village {
  var markets = List<Market>()
  for index, day in Weekday.all {
    if has_market(place, index + 1) {
      markets.push(Market { day, audience: crowd(place, index + 1) })
    }
  }

  Village { name: "{place}", waiting_days, markets }
}

fn ModelRoad.is_open(self, day: Int) -> Bool {
  if @washout is some((first, last)) and first <= day <= last { return false }
  (first, last) = @season else return true
  if first <= last { day < first or day > last } else { last < day < first }
}

fn Model.is_known(self, place: Int) -> Bool { place < places and not @removed.has(place) }

fn Model.can_drive(self, from: Int, to: Int, day: Int) -> Bool {
  @can_drive_in(from, to, day, @tour.minutes)
}

fn Model.can_drive_in(self, from: Int, to: Int, day: Int, minutes: Int) -> Bool {
  from == to or @roads.any(((one, other), way) => {
    (one == from or other == from)
      and way.is_open(day)
      and way.minutes <= minutes
      and @can_drive_in(one + other - from, to, day, minutes - way.minutes)
  })
}

fn stop_on(state: State, day: Int) -> Stop {
  state.stops.get(march(day)) else panic("that day has no stop")
}

fn place_of(id: Str) -> Int { id.to_int() else panic("a village's id is its place") }

fn place_on(state: State, day: Int) -> Int { place_of(stop_on(state, day).village) }

// Where the van sets out from on this day.
fn Model.start_of(self, state: State, day: Int) -> Int {
  if day == @tour.first { @tour.base } else { place_on(state, day - 1) }
}

fn Model.is_on_tour(self, day: Int) -> Bool { @tour.first <= day <= @tour.last }

// The days on which the itinerary has a show or a drive.
fn work_days(state: State) -> List<Int> {
  rows = state.stops.all().to_list()
  working = rows.filter(((_, stop)) => stop.purpose != :halt or stop.minutes > 0)
  working.map(((date, _)) => Int(date.day))
}

// How many of these days come in a row just before this one.
fn run_before(days: [Int], day: Int) -> Int {
  if days.has(day - 1) { run_before(days, day - 1) + 1 } else { 0 }
}

fn Model.may_work(self, day: Int, worked: Int) -> Bool {
  day <= @today or (not @rests.has(day) and worked < (@tour.limit else last_day))
}

// Returns whether the crew may work on all of these days.
fn Model.gives_rests(self, days: [Int]) -> Bool {
  days.all(day => @may_work(day, run_before(days, day)))
}

fn Model.has_washout_behind(self) -> Bool {
  @roads.any((_, way) => way.washout is some((first, _)) and first == @today + 1)
}

// The roads of today's route, as they're keyed in the model.
fn Model.todays_roads(self, state: State) -> List<(Int, Int)> {
  route = stop_on(state, @today).route.map(id => place_of(id))
  List.filled_by(route.size - 1, i => (min(route[i], route[i + 1]), max(route[i], route[i + 1])))
}

// With a washout behind it, the van has to keep to its route.
fn Model.can_reach_todays_stop(self, state: State) -> Bool {
  if not @is_on_tour(@today) { return true }
  if not @is_known(place_on(state, @today)) { return false }
  if not @has_washout_behind() {
    return @can_drive(@start_of(state, @today), place_on(state, @today), @today)
  }

  taken = @todays_roads(state)
  taken.all(ends => @roads.get(ends)?.is_open(@today) == true)
    and taken.sum(ends => @roads.get(ends)?.minutes else 0) <= @tour.minutes
}

// The days on which the itinerary has a show in this village.
fn shows_in(state: State, place: Int) -> List<Int> {
  rows = state.stops.all().to_list()
  shows = rows.filter(((_, stop)) => stop.village == "{place}" and stop.purpose != :halt)
  shows.map(((date, _)) => Int(date.day))
}

// The days of this village's shows through today, and of its visits after that.
fn Model.fixed_shows(self, state: State, place: Int) -> List<Int> {
  coming = @visits.filter(booked => booked.place == place and booked.day > @today)
  shows_in(state, place).filter(day => day <= @today) + coming.map(booked => booked.day)
}

fn Model.confirmed(self, state: State) -> List<Booked> {
  @visits.filter(booked => booked.day > @today and state.is_firm_on(march(booked.day)))
}

fn Model.suits_rest(self, day: Int, place: Int) -> Bool {
  @rests.get(day) is some(asked) and (asked is none or asked == place)
}

// The days of the confirmed rests after today.
fn Model.confirmed_rests(self, state: State) -> List<Int> {
  @rests.keys().filter(day => day > @today and @suits_rest(day, place_on(state, day)))
}

// Some visits, and the days of some fixed rests.
data Wanted { visits: List<Booked>, rest_days: List<Int> }

// How many visits, how many rests, and the crowd of those visits.
type Tally = (Int, Int, Int)

fn Wanted.tally(self) -> Tally {
  (@visits.size, @rest_days.size, @visits.sum(booked => crowd(booked.place, booked.day)))
}

fn Wanted.plus_rest(self, so_far: Tally, day: Int) -> Tally {
  (so_far.0, so_far.1 + @rest_days.count(it => it == day), so_far.2)
}

fn Wanted.plus_show(self, so_far: Tally, day: Int, place: Int) -> Tally {
  made = @visits.count(it => it.day == day and it.place == place)
  (so_far.0 + made, so_far.1, so_far.2 + made * crowd(place, day))
}

// Returns the best that the van could make of what's confirmed, and then of the others, if it were
// free from `from_day` on.
fn Model.best_of(
  self,
  state: State,
  confirmed: Wanted,
  others: Wanted,
  from_day: Int,
) -> (Tally, Tally) {
  first = max(from_day, @tour.first)
  nothing = ((0, 0, 0), (0, 0, 0))
  if first > @tour.last { return nothing }

  // The best so far, by where the van is and how many days in a row the crew has worked.
  worked_before = if first == @tour.first { 0 } else { run_before(work_days(state), first) }
  var best = Map.of_pairs([((@start_of(state, first), worked_before), nothing)])
  for day in first..=@tour.last {
    var next = Map<(Int, Int), (Tally, Tally)>()
    for (from, worked), so_far in best {
      rested = (confirmed.plus_rest(so_far.0, day), others.plus_rest(so_far.1, day))
      keep_most(edit next, (from, 0), if @suits_rest(day, from) { rested } else { so_far })
      for to in 0..places {
        if not @may_work(day, worked) or not @can_drive(from, to, day) { continue }
        keep_most(
          edit next,
          (to, if @tour.limit is none { 0 } else { worked + 1 }),
          (confirmed.plus_show(so_far.0, day, to), others.plus_show(so_far.1, day, to)),
        )
      }
    }

    best = next
  }

  best.values().sorted().last() else panic("the van can always stay where it is")
}

fn keep_most(edit best: Map<(Int, Int), (Tally, Tally)>, night: (Int, Int), made: (Tally, Tally)) {
  if made >= (best.get(night) else made) { best[night] = made }
}

fn Model.most_of(self, state: State, wanted: Wanted, from_day: Int) -> Tally {
  @best_of(state, wanted, Wanted { visits: [], rest_days: [] }, from_day).0
}

// Returns those that are confirmed.
fn Model.kept_of(self, state: State, wanted: Wanted) -> Wanted {
  Wanted {
    visits: @confirmed(state).filter(booked => wanted.visits.has(booked)),
    rest_days: @confirmed_rests(state).filter(day => wanted.rest_days.has(day)),
  }
}

// Returns whether the van could make all of these visits and rests, from where it is tonight.
fn Model.can_make(self, state: State, visits: [Booked], rest_days: [Int]) -> Bool {
  wanted = Wanted { visits, rest_days }
  @most_of(state, wanted, @today + 1) == wanted.tally()
}

// Returns the refusal, or "" if it's accepted. Suggested stops after today play no part in this.
fn Model.answer(self, state: State, new: Booked) -> Text {
  others = Model { ..self, visits: @visits.filter(booked => booked.id != new.id) }
  if not @is_known(new.place) { return "404" }
  if new.day <= @today { return "too_late" }
  if not @is_on_tour(new.day) { return "outside_tour" }
  if not has_market(new.place, new.day) { return "no_market" }
  if others.visits.any(booked => booked.day == new.day) or @rests.has(new.day) {
    return "date_taken"
  }

  if others.fixed_shows(state, new.place).any(day => (day - new.day).abs() <= @waiting[new.place]) {
    return "too_soon"
  }

  if @can_make(state, others.confirmed(state) + [new], @confirmed_rests(state)) {
    ""
  } else {
    "unreachable"
  }
}

// Returns the visit that's booked for today, unless its show would now be too soon.
fn Model.todays_visit(self, state: State) -> Booked? {
  booked = try @visits.first_where(it => it.day == @today)
  if @is_too_soon_today(state, booked.place) { none } else { booked }
}

fn Model.is_too_soon_today(self, state: State, place: Int) -> Bool {
  @fixed_shows(state, place).any(day => 0 < (day - @today).abs() <= @waiting[place])
}

// Returns what today's stop has to be once the crew says that they're in this place.
fn Model.purpose_of_halt(self, before: State, place: Int) -> tour.Purpose {
  is_unmoved = place == place_on(before, @today)
  may_be_given = @maybe_given.has((@today, place))
  if is_unmoved and (stop_on(before, @today).has_show() or not may_be_given) {
    return stop_on(before, @today).purpose
  }

  if @todays_visit(before)?.place == place { return :firm }
  fits = has_market(place, @today) and not @is_too_soon_today(before, place)
  if may_be_given and fits { :suggested } else { :halt }
}

fn Model.has_begun(self, state: State, booked: Booked) -> Bool {
  booked.day <= @today and state.is_firm_on(march(booked.day))
}

fn Model.answer_to_move(self, state: State, current: Booked, day: Int) -> Text {
  if @has_begun(state, current) { "begun" } else { @answer(state, Booked { ..current, day }) }
}

// Makes a change as the store would. Returns the refusal's code or status, or "" if it's accepted.
fn Model.change(
  self,
  edit state: State,
  by: Role,
  make_edit: fn(edit State) fails error.Error,
) -> Text {
  var after = copy state, tx = saved_state.fake_tx("ann", march(@today).start_of_day(), by.rank)
  make_edit(edit after) catch refusal {
    return if refusal.status == 409 { refusal.client_code() } else { "{refusal.status}" }
  }

  saved_state.run_rules(state, after, edit tx)
  expect (tx.broken_rule?.text() else "") == ""
  state = after
  ""
}

fn Booked.visit(self) -> Visit {
  Visit { distributor: "ann", distributor_name: "Ann", village: "{@place}", date: march(@day) }
}

fn key_of(way: Way) -> (Text, Text) { ("{all_ends[way].0}", "{all_ends[way].1}") }

fn Model.book(edit self, edit state: State, new: Booked) {
  expected = @answer(state, new)
  expect @change(edit state, :distributor, it => book(edit it, new.id, new.visit(), march(@today)))
    == expected
  if expected == "" { @visits.push(new) }
}

fn Model.move(edit self, edit state: State, index: Int, day: Int) {
  current = copy (@visits.get(index) else return)
  expected = @answer_to_move(state, current, day)
  expect @change(edit state, :distributor, it => {
    move(edit it, current.id, current.visit(), march(day), march(@today))
  }) == expected

  if expected == "" { @visits[index] = Booked { ..current, day, proposed: none } }
}

// A proposal gets the answer that the move would, and changes no stop.
fn Model.propose(edit self, edit state: State, index: Int, day: Int) {
  current = copy (@visits.get(index) else return)
  expected = if day == current.day { "400" } else { @answer_to_move(state, current, day) }
  stops = state.stops.all().to_list()
  expect @change(edit state, :planner, it => {
    propose(edit it, current.id, current.visit(), march(day), march(@today))
  }) == expected

  expect state.stops.all().to_list() == stops
  if expected == "" { @visits[index].proposed = day }
}

fn Model.cancel(edit self, edit state: State, index: Int) {
  current = copy (@visits.get(index) else return)
  expected = if @has_begun(state, current) { "begun" } else { "" }
  expect @change(edit state, :distributor, it => {
    cancel(edit it, current.id, current.visit(), march(@today))
  }) == expected

  if expected == "" { _ = @visits.remove(index) }
}

fn Model.answer_to_tour(self, state: State, new: ModelTour) -> Text {
  if not @is_known(new.base) { return "404" }
  if new.first > new.last { return "400" }
  if not @is_on_tour(@today) {
    if new.first <= @today { return "too_late" }
  } else if new.base != @tour.base or new.first != @tour.first or new.last < @today {
    return "under_way"
  }

  changed = @with_tour(new)
  if not changed.can_reach_todays_stop(state) { return "needed_today" }
  if @visits.any(booked => booked.day > @today and not changed.is_on_tour(booked.day)) {
    return "loses_visit"
  }

  if not changed.can_make(state, @confirmed(state), []) { return "loses_visit" }
  rest_days = @confirmed_rests(state).filter(day => changed.is_on_tour(day))
  if changed.can_make(state, @confirmed(state), rest_days) { "" } else { "loses_rest" }
}

fn Model.with_tour(self, new: ModelTour) -> Model {
  var changed = Model { ..self, tour: new }
  changed.rests.retain((day, _) => new.first <= day <= new.last)
  changed
}

fn Model.set_tour(edit self, edit state: State, new: ModelTour) {
  expected = @answer_to_tour(state, new)
  tour = Tour {
    base: "{new.base}",
    first_day: march(new.first),
    last_day: march(new.last),
    daily_minutes: new.minutes,
    max_work_days: new.limit.map(days => WorkDays(days)),
  }

  expect @change(edit state, :planner, it => tour_edits.set(edit it, tour, march(@today)))
    == expected
  if expected == "" { self = @with_tour(new) }
}

fn Model.answer_to_rest(self, state: State, day: Int, place: Int?) -> Text {
  if place is some(asked) and not @is_known(asked) { return "404" }
  if day <= @today { return "too_late" }
  if not @is_on_tour(day) { return "outside_tour" }
  if @visits.any(booked => booked.day == day) { return "date_taken" }

  var changed = copy self
  changed.rests[day] = place
  rest_days = @confirmed_rests(state).filter(other => other != day) + [day]
  if changed.can_make(state, @confirmed(state), rest_days) { "" } else { "unreachable" }
}

// Returns whether it was accepted.
fn Model.fix_rest(edit self, edit state: State, day: Int, place: Int?) -> Bool {
  (expected, wanted) = (@answer_to_rest(state, day, place), fixed_in(place))
  expect @change(edit state, :planner, it => rests.fix(edit it, march(day), wanted, march(@today)))
    == expected
  if expected == "" { @rests[day] = place }
  expected == ""
}

fn fixed_in(place: Int?) -> FixedRest { FixedRest { village: place.map(it => "{it}") } }

fn Model.remove_rest(edit self, edit state: State, day: Int) {
  expected = if not @rests.has(day) { "404" } else if day <= @today { "too_late" } else { "" }
  expect @change(edit state, :planner, it => rests.remove(edit it, march(day), march(@today)))
    == expected
  if expected == "" { _ = @rests.swap_remove(day) }
}

// Returns whether a change to the map leaves the van no way to today's stop, or takes away a road
// that has washed out behind it.
fn Model.is_needed_today(self, state: State, changed: Model) -> Bool {
  is_behind_van = @is_on_tour(@today) and @roads.any((ends, way) => {
    not changed.roads.has(ends) and way.washout is some((first, _)) and first == @today + 1
  })

  is_behind_van or not changed.can_reach_todays_stop(state)
}

fn Model.edit_road(
  edit self,
  edit state: State,
  changed: Model,
  make_edit: fn(edit State) fails error.Error,
) {
  var expected = if @is_needed_today(state, changed) { "needed_today" } else { "" }
  if changed.roads.any(((one, other), _) => not @is_known(one) or not @is_known(other)) {
    expected = "404"
  }

  expect @change(edit state, :planner, make_edit) == expected
  if expected == "" { self = changed }
}

fn in_march(day: Int) -> DayOfYear { DayOfYear { month: 3, day: march(day).day } }

fn Model.set_road(edit self, edit state: State, way: Way, minutes: Int, season: (Int, Int)?) {
  var changed = copy self, closed = List<Season>()
  changed.roads[all_ends[way]] = ModelRoad {
    minutes,
    season,
    washout: @roads.get(all_ends[way])?.washout,
  }

  if season is some((first, last)) {
    closed.push(Season { from: in_march(first), through: in_march(last) })
  }

  @edit_road(edit state, changed, it => {
    map_edits.put_road(edit it, key_of(way), minutes, closed, march(changed.today))
  })
}

fn Model.remove_road(edit self, edit state: State, way: Way) {
  var changed = copy self
  if changed.roads.swap_remove(all_ends[way]) is none { return }
  @edit_road(
    edit state,
    changed,
    it => map_edits.remove_road(edit it, key_of(way), march(changed.today)),
  )
}

fn Model.remove_village(edit self, edit state: State, place: Int) {
  var changed = copy self
  changed.removed.add(place)
  changed.roads.retain(((one, other), _) => one != place and other != place)
  expected = if not @is_known(place) {
    "404"
  } else if place == @tour.base {
    "in_use"
  } else if @is_needed_today(state, changed) {
    "needed_today"
  } else {
    ""
  }

  expect @change(edit state, :planner, it => {
    map_edits.remove_village(edit it, "{place}", march(@today))
  }) == expected

  if expected == "" { self = changed }
}

// Returns the first and last day of a road's washout after this report.
fn Model.washout_after(self, current: (Int, Int)?, drawn: DrawnReport) -> (Int, Int) {
  var first = @today, last = if drawn.days is some(days) { @today + days } else { no_end }
  if current is some((began, ends)) and ends >= @today {
    first = began
    if drawn.days is none and (drawn.halt_at is not none or drawn.already_crossed is not none) {
      last = ends
    }
  }

  if drawn.already_crossed == true { first = @today + 1 }
  if drawn.already_crossed == false and first > @today { first = @today }
  (first, last)
}

// This model has to have the report's washout already.
fn Model.answer_to_report(self, state: State, way: Way, drawn: DrawnReport) -> Text {
  if @roads.get(all_ends[way])?.washout is some((first, last)) and last < first { return "400" }
  if drawn.halt_at is some(place) {
    if not @is_known(place) { return "404" }
    if not @is_on_tour(@today) { return "outside_tour" }
    return if @can_drive(@start_of(state, @today), place, @today) { "" } else { "unreachable" }
  }

  if not @is_on_tour(@today) { return "" }
  is_off_route = drawn.already_crossed == true and not @todays_roads(state).has(all_ends[way])
  has_set_out = @has_washout_behind() or @named_halts.has(@today)
  is_lost = is_off_route or (has_set_out and not @can_reach_todays_stop(state))
  if is_lost { "halt_needed" } else { "" }
}

// Returns whether it was accepted.
fn Model.wash_out(edit self, edit state: State, way: Way, drawn: DrawnReport, id: Str) -> Bool {
  var changed = copy self
  edit washed_out = changed.roads.get(all_ends[way]) else return false
  washed_out.washout = @washout_after(washed_out.washout, drawn)
  expected = changed.answer_to_report(state, way, drawn)

  report = Report {
    through: drawn.days.map(days => march(@today + days)),
    already_crossed: drawn.already_crossed,
    halt_at: drawn.halt_at.map(place => "{place}"),
  }

  expect @change(edit state, :crew, it => {
    washouts.report(edit it, key_of(way), report, id, march(@today))
  }) == expected

  if expected != "" { return false }
  self = changed
  if drawn.halt_at is some(place) { @named_halts[@today] = place }
  true
}

fn Model.check_report(self, before: State, state: State, way: Way, drawn: DrawnReport) {
  // Today's route agrees with what the crew said, unless they're across and have named a halt.
  if @is_on_tour(@today) and drawn.already_crossed is some(is_across) {
    if not is_across or drawn.halt_at is none {
      expect @todays_roads(state).has(all_ends[way]) == is_across
    }
  }

  if drawn.halt_at is some(place) {
    purpose = @purpose_of_halt(before, place)
    expect place_on(state, @today) == place and stop_on(state, @today).purpose == purpose
  } else if @can_reach_todays_stop(before) {
    @check_todays_stop_kept(before, state)
  }
}

fn Model.reopen(edit self, edit state: State, way: Way) {
  expected = if @roads.get(all_ends[way])?.washout is none { "404" } else { "" }
  expect @change(edit state, :crew, it => washouts.reopen(edit it, key_of(way), march(@today)))
    == expected
  if edit @roads.get(all_ends[way]) is some(repaired) { repaired.washout = none }
}

fn Model.set_waiting(edit self, edit state: State, place: Int, days: Int) {
  shows = @fixed_shows(state, place)
  has_clash = shows.any(one => one >= @today and shows.any(other => 0 < one - other <= days))
  expect @change(edit state, :planner, it => {
    map_edits.put_village(edit it, "{place}", new_village(place, days), march(@today))
  }) == if has_clash { "too_soon" } else { "" }

  if has_clash { return }
  @waiting[place] = days
  _ = @removed.swap_remove(place)
}

// The server's change at midnight has no caller. It leaves the plan alone unless a visit is blocked
// for the new day.
fn Model.sleep(edit self, edit state: State) {
  @today = min(@today + 1, last_day)
  stops = state.stops.all().to_list()
  expect @change(edit state, :newcomer, it => {
    planning.catch_up(edit it, march(@today))
    upgrades.mend(edit it, march(@today))
  }) == ""

  if state.is_firm_on(march(@today)) or not @visits.any(booked => booked.day == @today) {
    expect state.stops.all().to_list() == stops
  }
}

// What the checks need to know of an action. The first two were accepted.
type Outcome = fixed_rest(Int) | reported(Way, DrawnReport) | other

// Takes an action in both the service and the model, and expects the model's answer to it.
fn Model.act(edit self, edit state: State, action: Action, id: Str) -> Outcome {
  if @is_on_tour(@today) and stop_on(state, @today).purpose is not :halt {
    @maybe_given.add((@today, place_on(state, @today)))
  }

  match action {
    :book(place, day) => @book(edit state, Booked { id, place, day })
    :move(index, day) => @move(edit state, index, day)
    :cancel(index) => @cancel(edit state, index)
    :propose(index, day) => @propose(edit state, index, day)
    :agree(index) => if @visits.get(index)?.proposed is some(day) { @move(edit state, index, day) }
    :new_tour(base, first, last) => @set_tour(edit state, ModelTour { ..@tour, base, first, last })
    :change_tour(last, extra) =>
      @set_tour(edit state, ModelTour { ..@tour, last, minutes: 3 + extra })
    :set_limit(days) =>
      @set_tour(edit state, ModelTour { ..@tour, limit: if days == 0 { none } else { Int(days) } })
    :fix_rest(day, place) => if @fix_rest(edit state, day, place.map(it => Int(it))) {
      return :fixed_rest(day)
    }
    :remove_rest(day) => @remove_rest(edit state, day)
    :set_road(way, length, season) =>
      @set_road(edit state, way, length + 2, season.map(days => (Int(days.0), Int(days.1))))
    :remove_road(way) => @remove_road(edit state, way)
    :wash_out(way, drawn) => if @wash_out(edit state, way, drawn, id) {
      return :reported(way, drawn)
    }
    :reopen(way) => @reopen(edit state, way)
    :set_waiting(place, days) => @set_waiting(edit state, place, days)
    :remove_village(place) => @remove_village(edit state, place)
    :sleep => @sleep(edit state)
  }

  :other
}

// An action's outcome, with the model and the service as they were before it.
data Step { was: Model, before: State, outcome: Outcome }

fn check_step(model: Model, state: State, step: Step) {
  if step.outcome is :reported(way, drawn) {
    model.check_report(step.before, state, way, drawn)
  } else {
    model.check_todays_stop_kept(step.before, state)
  }

  model.check_past(step.before, state)
  model.check_map(state)
  model.check_stops(state)
  expect model.gives_rests(work_days(state))
  model.check_crowds(state)
  model.check_rests(state)
  model.check_what_was_kept(state, step)
}

fn Model.check_past(self, before: State, state: State) {
  for day, place in @named_halts { expect place_on(state, day) == place }
  for day in 1..@today {
    expect state.stops.get(march(day)) == before.stops.get(march(day))
    expect state.name_on(march(day)) == state.stops.get(march(day))?.village
  }
}

fn Model.check_what_was_kept(self, state: State, step: Step) {
  (confirmed, others) = @confirmed_and_others(step)
  first_open = @first_open_day(step)

  // A rest that has only now come back is no reason for a visit to be blocked.
  kept = @kept_of(state, confirmed)
  @check_visits(state, kept.rest_days)

  // As few confirmed visits are blocked as can be, then as few confirmed rests, and then as small a
  // crowd. After that, the same goes for what stays blocked.
  expect kept.tally() == @most_of(state, confirmed, first_open)
  expect (kept.tally(), @kept_of(state, others).tally())
    == @best_of(state, confirmed, others, @today + 1)

  // If today was planned again, its visit is left out only if the van can't make it. A day that has
  // just come was planned before it was today, and so within the limit.
  if first_open == @today and @todays_visit(state) is some(booked) {
    with_todays = Wanted { ..kept, visits: @confirmed(state) + [booked] }
    when_planned = Model { ..self, today: step.was.today }
    expect state.is_firm_on(march(@today))
      == (when_planned.most_of(state, with_todays, @today) == with_todays.tally())
  }
}

// Splits the visits and rests after today into those that the step had to keep if it could, and
// those that were blocked before it. A blocked visit that has been moved is one of the first.
fn Model.confirmed_and_others(self, step: Step) -> (Wanted, Wanted) {
  was_blocked = step.was.visits.filter(booked => not step.before.is_firm_on(march(booked.day)))
  coming = @visits.filter(booked => booked.day > @today)
  returning = coming.filter(it => was_blocked.any(was => was.id == it.id and was.day == it.day))

  var confirmed_rests = step.was.confirmed_rests(step.before)
  if step.outcome is :fixed_rest(day) { confirmed_rests.push_unique(day) }
  rest_days = @rests.keys().filter(day => day > @today)

  confirmed = Wanted {
    visits: coming.filter(booked => not returning.has(booked)),
    rest_days: rest_days.filter(day => confirmed_rests.has(day)),
  }

  others = Wanted {
    visits: returning,
    rest_days: rest_days.filter(day => not confirmed_rests.has(day)),
  }

  (confirmed, others)
}

// Returns the first day that the step was free to plan again.
fn Model.first_open_day(self, step: Step) -> Int {
  is_cut_off = step.outcome is :reported(_, drawn)
    and drawn.halt_at is none
    and not @can_reach_todays_stop(step.before)
  if is_cut_off { @today } else { step.was.today + 1 }
}

fn Model.check_todays_stop_kept(self, before: State, after: State) {
  (planned, current) = (before.stops.get(march(@today)), after.stops.get(march(@today)))
  expect planned?.village == current?.village and planned?.purpose == current?.purpose
}

fn Model.check_map(self, state: State) {
  for place in 0..places { expect state.villages.has("{place}") == @is_known(place) }
  for way in 0..ways {
    expect state.roads.has(key_of(way)) == @roads.has(all_ends[way])
    closed =
      state.roads.get(key_of(way))?.washout.map(it => (it.from, it.through else march(no_end)))
    expect closed == @roads.get(all_ends[way])?.washout.map(days => (march(days.0), march(days.1)))
  }

  for stop in state.stops.all().from(march(@today)).values() {
    expect stop.route.all(id => @is_known(place_of(id)))
  }
}

fn Model.check_stops(self, state: State) {
  for day in @today..=last_day {
    expect state.stops.has(march(day)) == @is_on_tour(day)
    if not @is_on_tour(day) { continue }

    // It takes the quickest way, unless it has to keep to its route.
    (from, place, minutes) =
      (@start_of(state, day), place_on(state, day), stop_on(state, day).minutes)
    expect minutes <= @tour.minutes and @can_drive_in(from, place, day, minutes)
    if day > @today or not @has_washout_behind() {
      expect minutes == 0 or not @can_drive_in(from, place, day, minutes - 1)
    }

    // A blocked visit keeps its waiting period too.
    shows = shows_in(state, place)
    if shows.has(day) {
      expect has_market(place, day)
      expect (shows + @fixed_shows(state, place)).all(
        other => other == day or (day - other).abs() > @waiting[place]
      )
    }
  }
}

// Each show has its day's crowd, and after today the van halts only if no show would fit. A blocked
// visit is in a show's way only until its own day comes.
fn Model.check_crowds(self, state: State) {
  for day in max(@today, @tour.first)..=@tour.last {
    stop = stop_on(state, day)
    expect stop.audience == if stop.purpose is :halt { 0 } else { crowd(place_on(state, day), day) }
    if stop.purpose is not :halt or day == @today { continue }
    for place in 0..places {
      held = shows_in(state, place) + @fixed_shows(state, place)
      fits = has_market(place, day)
        and held.all(other => (day - other).abs() > @waiting[place])
        and @can_drive(@start_of(state, day), place, day)
        and (day == @tour.last or @can_drive(place, place_on(state, day + 1), day + 1))
        and @gives_rests(@work_days_with_show(state, place, day))
      expect not fits
    }
  }
}

// The show may add a drive to the next day, or save one.
fn Model.work_days_with_show(self, state: State, place: Int, day: Int) -> List<Int> {
  others = work_days(state).filter(other => other != day + 1) + [day]
  works_next = day < @tour.last
    and (stop_on(state, day + 1).purpose != :halt or place_on(state, day + 1) != place)
  if works_next { others + [day + 1] } else { others }
}

// Visits stay as they were booked, and one is blocked only if the van can't make it.
fn Model.check_visits(self, state: State, rest_days: [Int]) {
  expect state.visits.size() == @visits.size
  expect state.proposals.size() == @visits.count(booked => booked.proposed is not none)
  confirmed = @confirmed(state)
  for booked in @visits {
    expect state.visits.get(booked.id) == booked.visit()
    expect state.proposals.get(booked.id) == booked.proposed.map(day => march(day))
    if confirmed.has(booked) {
      expect place_on(state, booked.day) == booked.place
    } else if booked.day > @today {
      expect not @can_make(state, confirmed + [booked], rest_days)
    }
  }
}

// So it is with fixed rests.
fn Model.check_rests(self, state: State) {
  expect state.rests.size() == @rests.size
  confirmed = @confirmed_rests(state)
  for day, place in @rests {
    expect state.rests.get(march(day)) == fixed_in(place)
    if day <= @today { continue }
    expect state.rests_as_asked_on(march(day)) == confirmed.has(day)
    expect confirmed.has(day) or not @can_make(state, @confirmed(state), confirmed + [day])
  }
}

fn run_history(actions: [Action]) {
  tour = ModelTour { base: 0, first: 2, last: 9, minutes: 4 }
  var state = State {}, model = Model { tour }
  for place in 0..places { state.villages.put("{place}", new_village(place, 2)) }
  model.set_tour(edit state, tour)
  for way in 0..3 { model.set_road(edit state, way, 3, none) }
  for index, action in actions {
    (was, before) = (copy model, copy state)
    outcome = model.act(edit state, action, "{index}")
    check_step(model, state, Step { was, before, outcome })
  }
}

// Joins each village to each other one.
fn every_road(length: Small) -> List<Action> {
  List.filled_by(ways, way => Action.set_road(way, length, none))
}

fn every_waiting_period(days: Small) -> List<Action> {
  List.filled_by(places, place => Action.set_waiting(place, days))
}

fn requests(wanted: [(Place, Day)]) -> List<Action> {
  wanted.map(((place, day)) => Action.book(place, day))
}

// Asks for these places on one day after another.
fn daily_requests(wanted: [Place], first_day: Day) -> List<Action> {
  List.filled_by(wanted.size, i => Action.book(wanted[i], first_day + i))
}

// Any village is a day from any other, and none has to wait, so the tour fills with visits.
fn full_tour(limit: Small, rest: (Day, Place?), wanted: [Place]) -> List<Action> {
  every_road(length: 1)
    + every_waiting_period(days: 0)
    + [:set_limit(limit), :fix_rest(rest.0, rest.1)]
    + daily_requests(wanted, first_day: 2)
}

const closed_today = DrawnReport { days: 0, already_crossed: none, halt_at: none }

test "histories of any actions agree with the model" (actions: [Action; 40]) {
  run_history(actions)
}

// Few requests in a random history are accepted, so these start with as many as fit.
test "histories that start with a busy tour agree with the model" (
  wanted: [Place; 8],
  actions: [Action; 20],
) {
  run_history(daily_requests(wanted, first_day: 2) + actions.map(it => it))
}

test "histories that go on to a second tour agree with the model" (
  base: Place,
  wanted: [Place; 7],
  actions: [Action; 20],
) {
  first_tour: List<Action> = [:change_tour(3, 1), :book(1, 2), :sleep, :sleep, :sleep]
  bookings = daily_requests(wanted, first_day: 5)
  run_history(first_tour + [:new_tour(base, 5, last_day)] + bookings + actions.map(it => it))
}

// Few random actions touch today's route, so these have every road, and stay on one day. A road
// with no report is reopened.
test "many washout reports on one day agree with the model" (
  lengths: [Small; ways],
  wanted: [Place; 4],
  reports: [(Way, DrawnReport?); 16],
) {
  roads = List.filled_by(ways, way => Action.set_road(way, lengths[way], none))
  bookings = daily_requests(wanted, first_day: 3)
  day = List.filled_by(16, i => match reports[i] {
    (way, some(drawn)) => Action.wash_out(way, drawn)
    (way, none) => :reopen(way)
  })

  run_history([Action.change_tour(6, 3)] + roads + bookings + [:sleep, :sleep] + day)
}

// The van may have crossed either road. A planner then deletes some, on that day and the next.
test "deleting roads after a washout agrees with the model" (
  crossed: [(Way, Place?); 2],
  deleted: [Way; 4],
  is_on_tour: Bool,
) {
  var actions = every_road(length: 0)
  if is_on_tour { actions.append([:sleep, :sleep]) }
  for (way, halt_at) in crossed {
    actions.push(:wash_out(way, DrawnReport { days: none, already_crossed: true, halt_at }))
  }

  deletions = deleted.map(way => Action.remove_road(way))
  run_history(actions + deletions + [:sleep] + deletions)
}

// Each report may take today's show off or name its village, and something else happens between.
test "naming one halt after another agrees with the model" (
  rounds: [(Way, Place, Place, Day, Action); 6],
) {
  var actions = every_road(length: 0) + [:sleep, :sleep]
  for (way, halt_at, wanted, day, other) in rounds {
    drawn = DrawnReport { days: 1, already_crossed: true, halt_at }
    actions.append([:wash_out(way, drawn), :reopen(way), :book(wanted, day), other])
  }

  run_history(actions)
}

test "canceling or moving today's visit between two reports agrees with the model" {
  (place, wait) = (each(0..2), each(0..4))
  between = each(Action.cancel(0), :move(0, 4), :move(0, 8), :reopen(0))
  away = DrawnReport { days: 1, already_crossed: true, halt_at: 1 - place }
  run_history([
    :set_waiting(place, wait),
    :book(place, 2),
    :sleep,
    :wash_out(0, away),
    between,
    :wash_out(0, DrawnReport { ..away, halt_at: place }),
  ])
}

// A washout may block the visit, and nothing changes after that. Long waiting periods make halts.
test "days that pass with a visit blocked agree with the model" {
  (place, day, way, days) = (each(1..places), each(2..7), each(0..3), each(0..4))
  periods = every_waiting_period(days: 3)
  washout = Action.wash_out(way, DrawnReport { days, already_crossed: none, halt_at: none })
  run_history(periods + [:book(place, day), washout] + List.filled(8, Action.sleep))
}

// Short waiting periods leave the limit as the main thing in a request's way.
test "histories that start with a busy tour and a limit on work agree with the model" (
  limit: Small,
  wanted: [(Place, Day); 8],
  actions: [Action; 20],
) {
  periods = every_waiting_period(days: 0)
  bookings = requests(wanted)
  run_history(periods + [:set_limit(limit)] + bookings + actions.map(it => it))
}

// Each day's two reports may have the crew drive on a rest day, and then cut their halt off.
test "halts that the crew names under a limit on work agree with the model" (
  limit: Small,
  rest: (Day, Place?),
  wanted: [Place; 8],
  days: [(Way, Place, Way, Action); 5],
) {
  var actions = full_tour(limit, rest, wanted)
  for (one, halt_at, other, action) in days {
    actions.append([
      :sleep,
      :wash_out(one, DrawnReport { ..closed_today, halt_at }),
      :wash_out(other, closed_today),
      action,
    ])
  }

  run_history(actions)
}

// A new limit may leave today past it, and then a report may have today chosen again.
test "choosing today again under a new limit on work agrees with the model" (
  wanted: [(Place, Day); 4],
  days: [(Small, Way, Way); 5],
) {
  var actions = every_road(length: 1) + requests(wanted)
  for (limit, one, other) in days {
    actions.append([:set_limit(0), :sleep, :set_limit(limit)])
    actions.append([:wash_out(one, closed_today), :wash_out(other, closed_today)])
  }

  run_history(actions)
}

// Visits and rests are taken in turn, and then compete as the roads close and open again.
test "fixed rests that compete with visits as roads close agree with the model" (
  limit: Small,
  wanted: [(Place, Day, Place, Day); 4],
  rounds: [(Way, Day, Small, Action); 5],
) {
  var actions = every_waiting_period(days: 0) + [:change_tour(last_day, 1), :set_limit(limit)]
  for (place, day, rest_place, rest_day) in wanted {
    actions.append([:fix_rest(rest_day, rest_place), :book(place, day)])
  }

  for (way, first, days, action) in rounds {
    closed = (first, Day(min(first + days, last_day)))
    actions.append([:set_road(way % 3, 1, closed), action, :set_road(way % 3, 1, none)])
  }

  run_history(actions)
}

// The visits compete for the roads that are left. The road from the base is the last to come back,
// and may bring several with it.
test "visits with different crowds that compete for roads agree with the model" (
  limit: Small,
  rest: (Day, Place?),
  wanted: [Place; 8],
  closed: [Way; 4],
) {
  var actions = full_tour(limit, rest, wanted) + closed.map(way => Action.remove_road(way))
  for way in 0..ways { actions.push(:remove_road(way)) }
  for way in [2, 1, 0] { actions.push(:set_road(way, 1, none)) }
  run_history(actions)
}

test "the day of a visit that the limit on work has blocked agrees with the model" {
  drawn = DrawnReport { ..closed_today, halt_at: 1 }
  run_history([:set_limit(1), :book(0, 3), :sleep, :wash_out(2, drawn), :sleep])
}

// Each round removes a village that may have visits, rests and past shows. A day passes, on which
// today's stop may be chosen again, and then the village is added again with all of its roads.
test "removing villages and adding them again agrees with the model" (
  limit: Small,
  wanted: [(Place, Day, Place, Day); 4],
  rounds: [(Place, Way, DrawnReport, Action, Small); 4],
) {
  roads = every_road(length: 0)
  var actions = roads + [:set_limit(limit)]
  for (place, day, rest_place, rest_day) in wanted {
    actions.append([:book(place, day), :fix_rest(rest_day, rest_place)])
  }

  for (place, way, drawn, action, days) in rounds {
    actions.append([:remove_village(place), :sleep, :wash_out(way, drawn), action])
    actions.append([Action.set_waiting(place, days)] + roads + [:reopen(way)])
  }

  run_history(actions)
}

// Removing 3 blocks what's fixed there for the 3rd. On that day the crew names a halt in 1, or sets
// out for a show in 2, and the road there washes out.
test "cutting off a day whose visit or rest is in a removed village agrees with the model" {
  (halt_at, way) = each<(Place?, Way)>((1, 0), (none, 3))
  run_history([
    :set_road(3, 0, none),
    :set_road(5, 0, none),
    each(Action.book(3, 3), :fix_rest(3, 3)),
    :remove_village(3),
    :book(0, 2),
    :sleep,
    :sleep,
    :wash_out(1, DrawnReport { ..closed_today, halt_at }),
    :wash_out(way, closed_today),
  ])
}
