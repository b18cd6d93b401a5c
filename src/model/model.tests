// A plain model of the whole service, which predicts the answer to each action. It calls none of
// the planning code, and has to stay apart from it. Its days are days of March.
import /src/helpers { march }
import /src/state { State }
import /src/tour { FixedRest, Stop }
import /src/visit { Visit }

pub const places = 4
pub const last_day = 12  // No tour goes on after this.
pub const no_end = 99    // The last day of a washout whose end isn't known.

pub type Place = Size where it < places

// Most are unknown, or a history would soon have no map.
pub type AnyPlace = Size where it < 3 * places
pub type Day = Int where 1 <= it <= last_day
pub type Small = Int where 0 <= it <= 3

// The first three are the roads that a history starts with.
pub const all_ends = [(0, 1), (1, 2), (2, 3), (0, 2), (1, 3), (0, 3)]
pub const ways = all_ends.size
pub type Way = Size where it < ways

// `days` is how many more days the road is closed after today.
pub data DrawnReport { days: Small?, already_crossed: Bool?, halt_at: Place? }

pub data Booked { id: Text, place: Int, day: Int, proposed: Int? = none }
pub data ModelTour { base: Int, first: Int, last: Int, minutes: Int, limit: Int? = none }

// A season and a washout are each a first and a last day.
pub data ModelRoad { minutes: Int, season: (Int, Int)?, washout: (Int, Int)? }

pub data Model {
  today: Int = 1,
  tour: ModelTour,
  roads: Map<(Int, Int), ModelRoad> = Map(),  // The lower place is first.
  waiting: List<Int> = List.filled(places, 2),
  removed: Set<Int> = Set(),
  visits: List<Booked> = [],
  rests: Map<Int, Int?> = Map(),  // By day, the place that was asked for.

  // The crew may have given any show that was the stop on its own day. Each is a day and a place.
  maybe_given: Set<(Int, Int)> = Set(),

  named_halts: Map<Int, Int> = Map(),  // By day, where the crew last said they'd stay.
}

// Each village lacks a market on one day of the week.
pub fn has_market(place: Int, day: Int) -> Bool { (day - 1) % 7 != place + 1 }

pub fn crowd(place: Int, day: Int) -> Int {
  if has_market(place, day) { 10 + (day - 1) % 7 * place } else { 0 }
}

pub fn Booked.visit(self) -> Visit {
  Visit { distributor: "ann", distributor_name: "Ann", village: "{@place}", date: march(@day) }
}

pub fn key_of(way: Way) -> (Text, Text) { ("{all_ends[way].0}", "{all_ends[way].1}") }

pub fn fixed_in(place: Int?) -> FixedRest { FixedRest { village: place.map(it => "{it}") } }

fn ModelRoad.is_open(self, day: Int) -> Bool {
  if @washout is some((first, last)) and first <= day <= last { return false }
  (first, last) = @season else return true
  if first <= last { day < first or day > last } else { last < day < first }
}

pub fn Model.is_known(self, place: Int) -> Bool { place < places and not @removed.has(place) }

pub fn Model.can_drive(self, from: Int, to: Int, day: Int) -> Bool {
  @can_drive_in(from, to, day, @tour.minutes)
}

pub fn Model.can_drive_in(self, from: Int, to: Int, day: Int, minutes: Int) -> Bool {
  from == to or @roads.any(((one, other), way) => {
    (one == from or other == from)
      and way.is_open(day)
      and way.minutes <= minutes
      and @can_drive_in(one + other - from, to, day, minutes - way.minutes)
  })
}

pub fn stop_on(state: State, day: Int) -> Stop {
  state.stops.get(march(day)) else panic("that day has no stop")
}

pub fn place_of(id: Str) -> Int { id.to_int() else panic("a village's id is its place") }

pub fn place_on(state: State, day: Int) -> Int { place_of(stop_on(state, day).village) }

// Where the van sets out from on this day.
pub fn Model.start_of(self, state: State, day: Int) -> Int {
  if day == @tour.first { @tour.base } else { place_on(state, day - 1) }
}

pub fn Model.is_on_tour(self, day: Int) -> Bool { @tour.first <= day <= @tour.last }

// The days on which the itinerary has a show or a drive.
pub fn work_days(state: State) -> List<Int> {
  rows = state.stops.all().to_list()
  working = rows.filter(((_, stop)) => stop.purpose != :halt or stop.minutes > 0)
  working.map(((date, _)) => Int(date.day))
}

// How many of these days come in a row just before this one.
fn run_before(days: [Int], day: Int) -> Int {
  if days.has(day - 1) { run_before(days, day - 1) + 1 } else { 0 }
}

fn Model.may_work(self, day: Int, worked: Int) -> Bool {
  day <= @today or (not @rests.has(day) and worked < (@tour.limit else last_day))
}

// Returns whether the crew may work on all of these days.
pub fn Model.gives_rests(self, days: [Int]) -> Bool {
  days.all(day => @may_work(day, run_before(days, day)))
}

pub fn Model.has_washout_behind(self) -> Bool {
  @roads.any((_, way) => way.washout is some((first, _)) and first == @today + 1)
}

// The roads of today's route, as they're keyed in the model.
pub fn Model.todays_roads(self, state: State) -> List<(Int, Int)> {
  route = stop_on(state, @today).route.map(id => place_of(id))
  List.filled_by(route.size - 1, i => (min(route[i], route[i + 1]), max(route[i], route[i + 1])))
}

// With a washout behind it, the van has to keep to its route.
pub fn Model.can_reach_todays_stop(self, state: State) -> Bool {
  if not @is_on_tour(@today) { return true }
  if not @is_known(place_on(state, @today)) { return false }
  if not @has_washout_behind() {
    return @can_drive(@start_of(state, @today), place_on(state, @today), @today)
  }

  taken = @todays_roads(state)
  taken.all(ends => @roads.get(ends)?.is_open(@today) == true)
    and taken.sum(ends => @roads.get(ends)?.minutes else 0) <= @tour.minutes
}

// The days on which the itinerary has a show in this village.
pub fn shows_in(state: State, place: Int) -> List<Int> {
  rows = state.stops.all().to_list()
  shows = rows.filter(((_, stop)) => stop.village == "{place}" and stop.purpose != :halt)
  shows.map(((date, _)) => Int(date.day))
}

// The days of this village's shows through today, and of its visits after that.
pub fn Model.fixed_shows(self, state: State, place: Int) -> List<Int> {
  coming = @visits.filter(booked => booked.place == place and booked.day > @today)
  shows_in(state, place).filter(day => day <= @today) + coming.map(booked => booked.day)
}

pub fn Model.confirmed(self, state: State) -> List<Booked> {
  @visits.filter(booked => booked.day > @today and state.is_firm_on(march(booked.day)))
}

fn Model.suits_rest(self, day: Int, place: Int) -> Bool {
  @rests.get(day) is some(asked) and (asked is none or asked == place)
}

// The days of the confirmed rests after today.
pub fn Model.confirmed_rests(self, state: State) -> List<Int> {
  @rests.keys().filter(day => day > @today and @suits_rest(day, place_on(state, day)))
}

// Some visits, and the days of some fixed rests.
pub data Wanted { visits: List<Booked>, rest_days: List<Int> }

// How many visits, how many rests, and the crowd of those visits.
pub type Tally = (Int, Int, Int)

pub fn Wanted.tally(self) -> Tally {
  (@visits.size, @rest_days.size, @visits.sum(booked => crowd(booked.place, booked.day)))
}

fn Wanted.plus_rest(self, so_far: Tally, day: Int) -> Tally {
  (so_far.0, so_far.1 + @rest_days.count(it => it == day), so_far.2)
}

fn Wanted.plus_show(self, so_far: Tally, day: Int, place: Int) -> Tally {
  made = @visits.count(it => it.day == day and it.place == place)
  (so_far.0 + made, so_far.1, so_far.2 + made * crowd(place, day))
}

// Returns the best that the van could make of what's confirmed, and then of the others, if it were
// free from `from_day` on.
pub fn Model.best_of(
  self,
  state: State,
  confirmed: Wanted,
  others: Wanted,
  from_day: Int,
) -> (Tally, Tally) {
  first = max(from_day, @tour.first)
  nothing = ((0, 0, 0), (0, 0, 0))
  if first > @tour.last { return nothing }

  // The best so far, by where the van is and how many days in a row the crew has worked.
  worked_before = if first == @tour.first { 0 } else { run_before(work_days(state), first) }
  var best = Map.of_pairs([((@start_of(state, first), worked_before), nothing)])
  for day in first..=@tour.last {
    var next = Map<(Int, Int), (Tally, Tally)>()
    for (from, worked), so_far in best {
      rested = (confirmed.plus_rest(so_far.0, day), others.plus_rest(so_far.1, day))
      keep_most(edit next, (from, 0), if @suits_rest(day, from) { rested } else { so_far })
      for to in 0..places {
        if not @may_work(day, worked) or not @can_drive(from, to, day) { continue }
        keep_most(
          edit next,
          (to, if @tour.limit is none { 0 } else { worked + 1 }),
          (confirmed.plus_show(so_far.0, day, to), others.plus_show(so_far.1, day, to)),
        )
      }
    }

    best = next
  }

  best.values().sorted().last() else panic("the van can always stay where it is")
}

fn keep_most(edit best: Map<(Int, Int), (Tally, Tally)>, night: (Int, Int), made: (Tally, Tally)) {
  if made >= (best.get(night) else made) { best[night] = made }
}

pub fn Model.most_of(self, state: State, wanted: Wanted, from_day: Int) -> Tally {
  @best_of(state, wanted, Wanted { visits: [], rest_days: [] }, from_day).0
}

// Returns those that are confirmed.
pub fn Model.kept_of(self, state: State, wanted: Wanted) -> Wanted {
  Wanted {
    visits: @confirmed(state).filter(booked => wanted.visits.has(booked)),
    rest_days: @confirmed_rests(state).filter(day => wanted.rest_days.has(day)),
  }
}

// Returns whether the van could make all of these visits and rests, from where it is tonight.
pub fn Model.can_make(self, state: State, visits: [Booked], rest_days: [Int]) -> Bool {
  wanted = Wanted { visits, rest_days }
  @most_of(state, wanted, @today + 1) == wanted.tally()
}

// Returns the refusal, or "" if it's accepted. Suggested stops after today play no part in this.
pub fn Model.answer_to_request(self, state: State, new: Booked) -> Text {
  others = Model { ..self, visits: @visits.filter(booked => booked.id != new.id) }
  if not @is_known(new.place) { return "404" }
  if new.day <= @today { return "too_late" }
  if not @is_on_tour(new.day) { return "outside_tour" }
  if not has_market(new.place, new.day) { return "no_market" }
  if others.visits.any(booked => booked.day == new.day) or @rests.has(new.day) {
    return "date_taken"
  }

  if others.fixed_shows(state, new.place).any(day => (day - new.day).abs() <= @waiting[new.place]) {
    return "too_soon"
  }

  if @can_make(state, others.confirmed(state) + [new], @confirmed_rests(state)) {
    ""
  } else {
    "unreachable"
  }
}

pub fn Model.has_begun(self, state: State, booked: Booked) -> Bool {
  booked.day <= @today and state.is_firm_on(march(booked.day))
}

pub fn Model.answer_to_move(self, state: State, current: Booked, day: Int) -> Text {
  if @has_begun(state, current) {
    "begun"
  } else {
    @answer_to_request(state, Booked { ..current, day })
  }
}

pub fn Model.answer_to_tour(self, state: State, new: ModelTour) -> Text {
  if not @is_known(new.base) { return "404" }
  if new.first > new.last { return "400" }
  if not @is_on_tour(@today) {
    if new.first <= @today { return "too_late" }
  } else if new.base != @tour.base or new.first != @tour.first or new.last < @today {
    return "under_way"
  }

  changed = @with_tour(new)
  if not changed.can_reach_todays_stop(state) { return "needed_today" }
  if @visits.any(booked => booked.day > @today and not changed.is_on_tour(booked.day)) {
    return "loses_visit"
  }

  if not changed.can_make(state, @confirmed(state), []) { return "loses_visit" }
  rest_days = @confirmed_rests(state).filter(day => changed.is_on_tour(day))
  if changed.can_make(state, @confirmed(state), rest_days) { "" } else { "loses_rest" }
}

pub fn Model.with_tour(self, new: ModelTour) -> Model {
  var changed = Model { ..self, tour: new }
  changed.rests.retain((day, _) => new.first <= day <= new.last)
  changed
}

pub fn Model.answer_to_rest(self, state: State, day: Int, place: Int?) -> Text {
  if place is some(asked) and not @is_known(asked) { return "404" }
  if day <= @today { return "too_late" }
  if not @is_on_tour(day) { return "outside_tour" }
  if @visits.any(booked => booked.day == day) { return "date_taken" }

  var changed = copy self
  changed.rests[day] = place
  rest_days = @confirmed_rests(state).filter(other => other != day) + [day]
  if changed.can_make(state, @confirmed(state), rest_days) { "" } else { "unreachable" }
}

// Returns whether a change to the map leaves the van no way to today's stop, or takes away a road
// that has washed out behind it.
pub fn Model.is_needed_today(self, state: State, changed: Model) -> Bool {
  is_behind_van = @is_on_tour(@today) and @roads.any((ends, way) => {
    not changed.roads.has(ends) and way.washout is some((first, _)) and first == @today + 1
  })

  is_behind_van or not changed.can_reach_todays_stop(state)
}

// Returns the first and last day of a road's washout after this report.
pub fn Model.washout_after(self, current: (Int, Int)?, drawn: DrawnReport) -> (Int, Int) {
  var first = @today, last = if drawn.days is some(days) { @today + days } else { no_end }
  if current is some((began, ends)) and ends >= @today {
    first = began
    if drawn.days is none and (drawn.halt_at is not none or drawn.already_crossed is not none) {
      last = ends
    }
  }

  if drawn.already_crossed == true { first = @today + 1 }
  if drawn.already_crossed == false and first > @today { first = @today }
  (first, last)
}

// This model has to have the report's washout already.
pub fn Model.answer_to_report(self, state: State, way: Way, drawn: DrawnReport) -> Text {
  if @roads.get(all_ends[way])?.washout is some((first, last)) and last < first { return "400" }
  if drawn.halt_at is some(place) {
    if not @is_known(place) { return "404" }
    if not @is_on_tour(@today) { return "outside_tour" }
    return if @can_drive(@start_of(state, @today), place, @today) { "" } else { "unreachable" }
  }

  if not @is_on_tour(@today) { return "" }
  is_off_route = drawn.already_crossed == true and not @todays_roads(state).has(all_ends[way])
  has_set_out = @has_washout_behind() or @named_halts.has(@today)
  is_lost = is_off_route or (has_set_out and not @can_reach_todays_stop(state))
  if is_lost { "halt_needed" } else { "" }
}

// Returns the visit that's booked for today, unless its show would now be too soon.
pub fn Model.todays_visit(self, state: State) -> Booked? {
  booked = try @visits.first_where(it => it.day == @today)
  if @is_too_soon_today(state, booked.place) { none } else { booked }
}

fn Model.is_too_soon_today(self, state: State, place: Int) -> Bool {
  @fixed_shows(state, place).any(day => 0 < (day - @today).abs() <= @waiting[place])
}

// Returns what today's stop has to be once the crew says that they're in this place.
pub fn Model.purpose_of_halt(self, before: State, place: Int) -> tour.Purpose {
  is_unmoved = place == place_on(before, @today)
  may_be_given = @maybe_given.has((@today, place))
  if is_unmoved and (stop_on(before, @today).has_show() or not may_be_given) {
    return stop_on(before, @today).purpose
  }

  if @todays_visit(before)?.place == place { return :firm }
  fits = has_market(place, @today) and not @is_too_soon_today(before, place)
  if may_be_given and fits { :suggested } else { :halt }
}
