// Runs generated histories against a plain model of the spec, which calls none of the planning
// code. Its days are days of March, and its tour runs from the 2nd to the 9th.
import server/saved_state
import ./calendar { Weekday }
import ./helpers { march }
import ./map_edits
import ./tour { Tour }
import ./village { Market, Village }
import ./washouts { Report }

const places = 4
const last_day = 9
const daily_minutes = 4

type Place = Size where it < places
type Day = Int where 1 <= it <= last_day + 1
type Small = Int where 0 <= it <= 3

type Action =
  | book(Place, Day)
  | move(Small, Day)
  | cancel(Small)
  | set_road(Place, Place, Small)
  | wash_out(Place, Place, Small)
  | set_waiting(Place, Small)
  | sleep

data Booked { id: Text, place: Int, day: Int }
data ModelRoad { minutes: Int, open_from: Int = 0 }

data Model {
  today: Int = 1,
  roads: Map<(Int, Int), ModelRoad> = Map(),  // The lower place is first.
  waiting: List<Int> = List.filled(places, 2),
  visits: List<Booked> = [],
}

// Each village lacks a market on one day of the week.
fn has_market(place: Int, day: Int) -> Bool { (day - 1) % 7 != place + 1 }

fn new_village(place: Int, waiting_days: Int) -> Village {
  var markets = List<Market>()
  for index, day in Weekday.all {
    if has_market(place, index + 1) { markets.push(Market { day, audience: 10 + index * place }) }
  }

  Village { name: "{place}", waiting_days, markets }
}

fn Model.can_drive(self, from: Int, to: Int, day: Int, minutes: Int = daily_minutes) -> Bool {
  from == to or @roads.any(((one, other), way) => {
    (one == from or other == from)
      and way.open_from <= day
      and way.minutes <= minutes
      and @can_drive(one + other - from, to, day, minutes - way.minutes)
  })
}

fn place_on(state: State, day: Int) -> Int {
  if day < 2 { return 0 }
  (state.stops.get(march(day))?.village else "").to_int() else panic("that day has no stop")
}

// The days on which the itinerary has a show in this village.
fn shows_in(state: State, place: Int) -> List<Int> {
  var days = List<Int>()
  for day in 2..=last_day {
    if place_on(state, day) == place and state.stops.get(march(day))?.purpose != :halt {
      days.push(day)
    }
  }

  days
}

fn Model.confirmed(self, state: State) -> List<Booked> {
  @visits.filter(booked => booked.day > @today and state.is_firm_on(march(booked.day)))
}

// Returns whether the van could make all of these visits, from where it is tonight.
fn Model.can_make(self, state: State, visits: [Booked]) -> Bool {
  var possible: List<Int> = [place_on(state, @today)]
  for day in @today + 1..=last_day {
    possible = [0, 1, 2, 3].filter(to => {
      possible.any(from => @can_drive(from, to, day))
        and visits.all(booked => booked.day != day or booked.place == to)
    })
  }

  not possible.is_empty()
}

// Suggested stops after today play no part in this.
fn Model.accepts(self, state: State, new: Booked) -> Bool {
  others = @visits.filter(booked => booked.id != new.id and booked.day > @today)
  given = shows_in(state, new.place).filter(day => day <= @today)
  coming = others.filter(booked => booked.place == new.place).map(booked => booked.day)
  @today < new.day <= last_day
    and has_market(new.place, new.day)
    and others.all(booked => booked.day != new.day)
    and (given + coming).all(day => (day - new.day).abs() > @waiting[new.place])
    and @can_make(state, @confirmed(state).filter(booked => booked.id != new.id) + [new])
}

fn Model.has_begun(self, state: State, booked: Booked) -> Bool {
  booked.day <= @today and state.is_firm_on(march(booked.day))
}

// Makes a change as the store would, and returns whether it was accepted.
fn change(edit state: State, today: Int, make_edit: fn(edit State) fails error.Error) -> Bool {
  var after = copy state, tx = saved_state.fake_tx("ann", march(today).start_of_day(), role: 3)
  make_edit(edit after) catch _ { return false }
  saved_state.run_rules(state, after, edit tx)
  expect tx.broken_rule is none
  state = after
  true
}

fn Booked.visit(self) -> Visit {
  Visit { distributor: "ann", distributor_name: "Ann", village: "{@place}", date: march(@day) }
}

fn Model.act(edit self, edit state: State, action: Action, id: Str) {
  today = march(@today)
  match action {
    :book(place, day) => {
      new = Booked { id, place, day }
      expected = @accepts(state, new)
      expect change(edit state, @today, it => book(edit it, id, new.visit(), today)) == expected
      if expected { @visits.push(new) }
    }
    :move(index, day) => {
      current = copy (@visits.get(index) else return)
      moved = Booked { ..current, day }
      expected = not @has_begun(state, current) and @accepts(state, moved)
      expect change(
        edit state,
        @today,
        it => move(edit it, current.id, current.visit(), march(day), today),
      ) == expected
      if expected { @visits[index] = moved }
    }
    :cancel(index) => {
      current = copy (@visits.get(index) else return)
      expected = not @has_begun(state, current)
      expect change(edit state, @today, it => cancel(edit it, current.id, current.visit(), today))
        == expected
      if expected { _ = @visits.remove(index) }
    }
    :set_road(one, other, length) => if one != other {
      @set_road(edit state, min(one, other), max(one, other), length + 2)
    }
    :wash_out(one, other, days) => {
      ends = (Int(min(one, other)), Int(max(one, other)))
      edit way = @roads.get(ends) else return
      way.open_from = @today + days + 1
      report = Report { through: march(@today + days), halt_at: none }
      expect change(
        edit state,
        @today,
        it => washouts.report(edit it, ("{ends.0}", "{ends.1}"), report, id, today),
      )
    }
    :set_waiting(place, days) => {
      is_accepted = change(
        edit state,
        @today,
        it => map_edits.put_village(edit it, "{place}", new_village(place, days), today),
      )

      expect is_accepted or days > @waiting[place]
      if is_accepted { @waiting[place] = days }
    }
    :sleep => @today = min(@today + 1, last_day)
  }
}

// It's refused only if the van couldn't then have got to today's stop.
fn Model.set_road(edit self, edit state: State, one: Int, other: Int, minutes: Int) {
  var changed = copy self
  changed.roads.get_or_insert((one, other), ModelRoad { minutes }).minutes = minutes
  expected = changed.can_drive(place_on(state, @today - 1), place_on(state, @today), @today)
  ends: (Text, Text) = ("{one}", "{other}")
  expect change(
    edit state,
    @today,
    it => map_edits.put_road(edit it, ends, minutes, [], march(@today)),
  ) == expected

  if expected { self = changed }
}

fn Model.check(self, state: State, was_confirmed: [Booked]) {
  for day in max(@today, 2)..=last_day {
    place = place_on(state, day)
    expect @can_drive(place_on(state, day - 1), place, day)
    shows = shows_in(state, place)
    if shows.has(day) {
      expect has_market(place, day)
      expect shows.all(other => other >= day or day - other > @waiting[place])
    }
  }

  // Visits stay as they were booked, and one is blocked only if the van can't make it.
  expect state.visits.size() == @visits.size
  confirmed = @confirmed(state)
  for booked in @visits {
    expect state.visits.get(booked.id) == booked.visit()
    if confirmed.has(booked) {
      expect place_on(state, booked.day) == booked.place
    } else if booked.day > @today {
      expect not @can_make(state, confirmed + [booked])
    }
  }

  still_wanted = was_confirmed.filter(booked => @visits.has(booked) and booked.day > @today)
  if @can_make(state, still_wanted) { expect still_wanted.all(booked => confirmed.has(booked)) }
}

test "bookings and itineraries agree with a plain model" (actions: [Action; 30]) {
  var state = State {}, model = Model {}
  for place in 0..places { state.villages.put("{place}", new_village(place, 2)) }
  tour = Tour { base: "0", first_day: march(2), last_day: march(last_day), daily_minutes }
  planning.set_tour(edit state, tour, march(1))
  for place in 1..places { model.set_road(edit state, place - 1, place, 3) }

  for index, action in actions {
    was_confirmed = model.confirmed(state)
    model.act(edit state, action, "{index}")
    model.check(state, was_confirmed)
  }
}
