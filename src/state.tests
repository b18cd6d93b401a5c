// These tests break each rule in `State.rules` on purpose. The routes never do, so nothing else
// would notice if a rule were weakened or removed.
import ./access { Role }
import ./booking
import ./calendar { DayOfYear, Season }
import ./helpers { march }
import ./map_edits
import ./planning
import ./rests
import ./road { Washout }
import ./tour_edits
import ./upgrades
import ./village { Audience, Fair, Market }
import ./washouts { Report }

// The van has shows in a on the 2nd, b on the 3rd and c on the 4th, and halts in c on the 5th.
// The one in c is Ann's firm visit.
fn planned() -> State {
  var state = State {}
  for (id, day) in [("a", calendar.Weekday.tuesday), ("b", :wednesday), ("c", :thursday)] {
    state.villages.put(id, Village {
      name: id,
      waiting_days: 2,
      markets: [Market { day, audience: 300 }],
    })
  }

  for ends in [("a", "b"), ("b", "c")] { state.roads.put(ends, Road { minutes: 60 }) }
  tour = Tour { base: "a", first_day: march(2), last_day: march(5), daily_minutes: 120 }
  tour_edits.set(edit state, tour, march(1))
  booking.book(edit state, "v", anns_visit(), march(1))
  state
}

fn anns_visit() -> Visit {
  Visit { distributor: "ann", distributor_name: "Ann", village: "c", date: march(4) }
}

// Returns the rule that this edit breaks on the 3rd of March, or "" if it's allowed.
fn broken_by(role: Role, make_edit: fn(edit State), user_id: Str = "ann") -> Text {
  broken_from(planned(), role, make_edit, user_id)
}

fn broken_from(before: State, role: Role, make_edit: fn(edit State), user_id: Str = "ann") -> Text {
  var after = copy before
  var tx = saved_state.fake_tx(user_id, march(3).start_of_day(), role: role.rank)
  make_edit(edit after)
  saved_state.run_rules(before, after, edit tx)
  tx.broken_rule?.text() else ""
}

fn State.edit_stop(edit self, day: Int, make_edit: fn(edit Stop)) {
  expect @stops.update(march(day), stop => make_edit(edit stop))
}

test "only a planner changes the map and the tour, within their sizes" {
  village = Village { name: "x", waiting_days: 0 }
  role = each(Role.newcomer, :distributor, :crew)
  expect broken_by(role, state => state.villages.put("x", village))
    == "only a planner changes villages"
  expect broken_by(role, state => state.roads.put(("a", "c"), Road { minutes: 1 }))
    == "only a planner changes roads, apart from the crew's washouts"
  expect broken_by(role, state => state.tour = none) == "only a planner changes the tour"

  expect broken_by(:planner, state => for i in 3..500 { state.villages.put("{i}", village) }) == ""
  expect broken_by(:planner, state => for i in 3..501 { state.villages.put("{i}", village) })
    == "There can be at most 500 villages."
  expect broken_by(
    :planner,
    state => for i in 2..2_001 { state.roads.put(("a", "{i}"), Road { minutes: 1 }) },
  ) == "There can be at most 2,000 roads."
}

test "the past is fixed, and each day has one stop" {
  expect broken_by(:planner, state => state.edit_stop(2, stop => stop.audience = 1))
    == "days that have passed never change"
  rule = "each day of the tour has one stop"
  expect broken_by(:planner, state => state.stops.remove(march(5))) == rule
  halt = Stop { village: "c", purpose: :halt, audience: 0, route: ["c"], minutes: 0 }
  expect broken_by(:planner, state => state.stops.put(march(6), halt)) == rule
}

test "a stop that can't be driven to is refused" {
  rule = "each stop is within a day's drive on open roads"
  fourth = DayOfYear { month: 3, day: 4 }
  closed = Road { minutes: 60, closed: [Season { from: fourth, through: fourth }] }
  expect broken_by(:planner, state => state.roads.put(("a", "b"), closed)) == ""
  expect broken_by(:planner, state => state.roads.put(("b", "c"), closed)) == rule
  expect broken_by(:planner, state => state.roads.remove(("a", "b"))) == rule
  expect broken_by(:planner, state => state.edit_stop(4, stop => stop.route = ["c"])) == rule
  expect broken_by(:planner, state => state.edit_stop(4, stop => stop.minutes = 1)) == rule
  expect broken_by(:planner, state => state.edit_stop(5, stop => stop.village = "b")) == rule

  far = Stop {
    village: "b",
    purpose: :halt,
    audience: 0,
    route: ["c", "b", "a", "b"],
    minutes: 180,
  }

  expect broken_by(:planner, state => state.stops.put(march(5), far)) == rule
}

const back_in_a = Stop {
  village: "a",
  purpose: :suggested,
  audience: 1,
  route: ["c", "b", "a"],
  minutes: 120,
}

fn State.add_fair_in_a(edit self, audience: Audience) {
  expect @villages.update("a", village => village.fairs = [Fair { date: march(5), audience }])
}

test "a show has to give its day's crowd, and a suggested one has to have one" {
  rule = "each show has its day's crowd"
  expect broken_by(:planner, state => state.edit_stop(4, stop => stop.audience = 299)) == rule
  expect broken_by(:planner, state => state.edit_stop(5, stop => stop.audience = 1)) == rule
  expect broken_by(:planner, state => state.stops.put(march(5), Stop { ..back_in_a, audience: 0 }))
    == rule
  expect broken_by(:planner, state => {
    state.add_fair_in_a(2)
    state.stops.put(march(5), back_in_a)
  }) == rule

  // Today's show and a firm one go ahead without their markets.
  for id in ["b", "c"] {
    expect broken_by(:planner, state => {
      map_edits.put_village(edit state, id, Village { name: id, waiting_days: 2 }, march(3))
    }) == ""
  }
}

test "a show within a waiting period is refused" {
  expect broken_by(:planner, state => {
    state.add_fair_in_a(1)
    state.stops.put(march(5), back_in_a)
  }) == ""

  in_b = Stop { ..back_in_a, village: "b", route: ["c", "b"], minutes: 60 }
  expect broken_by(:planner, state => state.stops.put(march(5), in_b))
    == "no village has two shows within its waiting period"
}

fn State.cancel_visit(edit self) {
  @visits.remove("v")
  @edit_stop(4, stop => stop.purpose = :suggested)
}

test "nobody else changes a distributor's visit" {
  rule = "only its distributor books, moves or cancels a visit"
  expect broken_by(:distributor, state => state.cancel_visit()) == ""

  role = each(Role.distributor, :planner)
  expect broken_by(role, state => state.cancel_visit(), "bo") == rule
  for changed in [
    Visit { ..anns_visit(), date: march(5) },
    Visit { ..anns_visit(), village: "b" },
    Visit { ..anns_visit(), distributor: "bo" },
  ] {
    expect broken_by(role, state => state.visits.put("v", changed), "bo") == rule
  }

  expect broken_by(
    role,
    state => state.visits.put("w", Visit { ..anns_visit(), date: march(5) }),
    "bo",
  ) == rule
}

test "the firm stops are the firm visits" {
  expect broken_by(:planner, state => state.edit_stop(4, stop => stop.purpose = :suggested))
    == "only a road can take a firm visit off the itinerary"
  expect broken_by(:planner, state => state.edit_stop(5, stop => stop.purpose = :firm))
    == "each firm stop is a visit that was asked for"
}

test "an accepted visit is on the itinerary, and stays once the van has set out" {
  in_b = Visit { ..anns_visit(), village: "b", date: march(3) }
  rule = "a visit is accepted only onto the itinerary, after today"
  expect broken_by(:distributor, state => state.visits.put("w", Visit { ..in_b, date: march(5) }))
    == rule
  expect broken_by(:distributor, state => {
    state.visits.put("w", in_b)
    state.edit_stop(3, stop => stop.purpose = :firm)
  }) == rule

  var before = planned()
  begun = each(in_b, Visit { ..in_b, village: "a", date: march(2) })
  booking.book(edit before, "w", begun, march(1))
  expect broken_from(before, :distributor, state => state.visits.remove("w"))
    == "a visit that the van has set out for never changes"
}

test "only a planner proposes a date" {
  expect broken_by(:planner, state => state.proposals.put("v", march(5))) == ""
  expect broken_by(:distributor, state => state.proposals.put("v", march(5)))
    == "only a planner proposes a date"
}

fn State.wash_out(edit self, ends: (Text, Text), day: Int, halt_at: Text? = none) {
  washout = Washout { from: march(day), through: none, report_id: "r", halt_at }
  expect @roads.update(ends, stored => stored.washout = washout)
  if halt_at is not none { @named_halt_on = march(3) }
}

test "only a washout changes today's stop, and only the crew or a planner reports one" {
  expect broken_by(:planner, state => state.edit_stop(3, stop => stop.purpose = :halt))
    == "only a washout changes today's stop"
  expect broken_by(:crew, state => {
    state.wash_out(("a", "b"), 3)
    state.stay_in("a", from: 3)
  }) == ""

  expect broken_by(:crew, state => state.wash_out(("a", "b"), 3))
    == "each stop is within a day's drive on open roads"
  expect broken_by(:distributor, state => state.wash_out(("a", "b"), 4))
    == "only a planner changes roads, apart from the crew's washouts"
}

test "the itinerary is checked whichever part of the plan a change touches" {
  expect broken_by(:planner, state => {
    state.tour = Tour { base: "a", first_day: march(2), last_day: march(5), daily_minutes: 59 }
  }) == "each stop is within a day's drive on open roads"

  expect broken_by(:planner, state => state.roads.put(("b", "c"), Road { minutes: 121 }))
    == "each stop is within a day's drive on open roads"
  expect broken_by(:planner, state => state.stops.remove(march(5)))
    == "each day of the tour has one stop"
  expect broken_by(:distributor, state => state.visits.remove("v"))
    == "each firm stop is a visit that was asked for"

  // The van goes back to a on the 5th, which is as soon as it may.
  var before = planned()
  before.stops.put(march(5), back_in_a)
  expect broken_from(before, :planner, state => {
    expect state.villages.update("a", village => village.waiting_days = 3)
  }) == "no village has two shows within its waiting period"
}

// Leaves the van where it was the night before, so that it misses Ann's visit.
fn State.stay_in(edit self, village: Text, from: Int) {
  halt = Stop { village, purpose: :halt, audience: 0, route: [village], minutes: 0 }
  for day in from..=5 { @stops.put(march(day), halt) }
}

test "a washout elsewhere changes today's stop only to the halt that the crew names" {
  rule = "today's stop gives way only if it's out of reach, or the crew halts elsewhere"
  halts: List<(Text?, Text)> = [("a", ""), ("c", rule), (none, rule)]
  for (halt_at, expected) in halts {
    expect broken_by(:crew, state => {
      state.wash_out(("b", "c"), 3, halt_at)
      state.stay_in("a", from: 3)
    }) == expected
  }

  // Their halt is no place for a suggested show.
  expect broken_by(:crew, state => {
    state.wash_out(("b", "c"), 3, halt_at: "a")
    state.stay_in("a", from: 3)
    state.edit_stop(3, stop => stop.purpose = :suggested)
  }) == rule

  // If they stay where they were going, the show goes on.
  expect broken_by(:crew, state => {
    state.wash_out(("a", "b"), 4, halt_at: each(some("b"), none))
    state.edit_stop(3, stop => stop.purpose = :halt)
  }) == rule
}

test "a halt that the crew named today gives way only to another that they name" {
  var before = planned()
  rule = "only the crew moves a halt that they've named"
  reports: List<(Int, Text?, Text)> = [(3, none, rule), (3, "a", ""), (2, none, "")]
  for (named_on, halt_at, expected) in reports {
    before.named_halt_on = march(named_on)
    expect broken_from(before, :crew, state => {
      state.wash_out(("a", "b"), 3, halt_at)
      state.stay_in("a", from: 3)
    }) == expected
  }
}

test "a named halt is noted, and isn't forgotten" {
  rule = "a halt is noted as named exactly when a report names one"
  expect broken_by(:crew, state => {
    state.wash_out(("a", "b"), 4, halt_at: "b")
    state.named_halt_on = none
  }) == rule

  var before = planned()
  before.named_halt_on = march(3)
  expect broken_from(before, :crew, state => state.named_halt_on = none) == rule
}

test "a halt that was named today under an earlier release is noted at the next start" {
  reports: List<(Int, Text, Date?)> = [(3, "b", march(3)), (2, "b", none), (3, "a", none)]
  for (closed_from, halt_at, expected) in reports {
    var before = cut_off()
    before.wash_out(("b", "c"), closed_from, halt_at)
    before.named_halt_on = none
    expect broken_from(before, :newcomer, state => {
      upgrades.mend(edit state, march(3))
      expect state.named_halt_on == expected
    }) == ""
  }

  expect broken_by(:crew, state => state.named_halt_on = march(3))
    == "a halt is noted as named exactly when a report names one"
}

test "a halt that couldn't be noted at the start is noted by the next report" {
  var before = cut_off()
  before.wash_out(("b", "c"), 3, halt_at: "b")
  before.named_halt_on = none
  across = Report { through: none, already_crossed: true, halt_at: none }
  expect broken_from(before, :crew, state => {
    washouts.report(edit state, ("a", "b"), across, "s", march(3))
    expect state.named_halt_on == march(3)
  }) == ""
}

test "the crew's halt is a suggested show only if that was taken off today" {
  var before = planned()
  before.stay_in("a", from: 3)
  rule = "today's stop gives way only if it's out of reach, or the crew halts elsewhere"
  reports: List<(Int, Text?, Text)> = [(3, "b", ""), (2, "b", rule), (3, none, rule)]
  for (taken_off_on, halt_at, expected) in reports {
    before.taken_off.put("b", march(taken_off_on))
    expect broken_from(before, :crew, state => {
      state.wash_out(("a", "b"), 4, halt_at)
      state.stops = planned().stops
    }) == expected
  }

  for (id, day) in [("a", 3), ("b", 4)] {
    expect broken_by(:crew, state => state.taken_off.put(id, march(day)))
      == "only today's show is noted as taken off"
  }

  expect broken_from(before, :crew, state => state.taken_off.put("a", march(3)))
    == "only today's show is noted as taken off"
}

test "with a washout behind the van, today's route changes only if the crew names a halt" {
  var before = planned()
  before.roads.put(("a", "c"), Road { minutes: 60 })
  rule = "with a washout behind the van, only the crew changes today's route"
  reports: List<(Int, Text?, Text)> = [(3, none, ""), (4, none, rule), (4, "b", "")]
  for (closed_from, halt_at, expected) in reports {
    expect broken_from(before, :crew, state => {
      state.wash_out(("a", "b"), closed_from, halt_at)
      state.edit_stop(3, stop => stop = Stop { ..stop, route: ["a", "c", "b"], minutes: 120 })
    }) == expected
  }
}

test "a road blocks only a visit that it cuts off" {
  rule = "a visit is blocked only if the van can't make it"
  for (ends, expected) in [(("b", "c"), ""), (("a", "b"), rule)] {
    expect broken_by(:crew, state => {
      state.wash_out(ends, 4)
      state.stay_in("b", from: 4)
    }) == expected
  }

  for (minutes, expected) in [(121, ""), (120, rule)] {
    expect broken_by(:planner, state => {
      state.roads.put(("b", "c"), Road { minutes })
      state.stay_in("b", from: 4)
    }) == expected
  }

  // The way round by a takes the whole day.
  expect broken_by(:planner, state => {
    state.roads.remove(("b", "c"))
    state.roads.put(("a", "c"), Road { minutes: 60 })
    state.stay_in("b", from: 4)
  }) == rule
}

test "a visit that the van can reach is blocked if it would then miss one that's no smaller" {
  changes = [
    (61, 300, ""),
    (61, 299, "the van keeps the most visits that it can, then rests, and then the largest crowd"),
    (59, 300, "a visit is blocked only if the van can't make it"),
  ]

  for (minutes, audience, expected) in changes {
    var before = planned()
    before.add_fair_in_a(audience)
    booking.book(edit before, "w", Visit { ..anns_visit(), village: "a", date: march(5) }, march(3))
    expect broken_from(before, :planner, state => {
      state.roads.put(("b", "c"), Road { minutes })
      state.stay_in("b", from: 4)
      state.stops.put(march(5), Stop {
        village: "a",
        purpose: :firm,
        audience,
        route: ["b", "a"],
        minutes: 60,
      })
    }) == expected
  }
}

test "a change to a road doesn't let a shorter tour lose a visit" {
  expect broken_by(:planner, state => {
    state.wash_out(("a", "b"), 4)
    state.tour = Tour { base: "a", first_day: march(2), last_day: march(3), daily_minutes: 120 }
    for day in [4, 5] { state.stops.remove(march(day)) }
  }) == "only a road can take a firm visit off the itinerary"
}

// Ann's visit on the 4th is blocked.
fn cut_off() -> State {
  var state = planned()
  state.wash_out(("b", "c"), 3)
  planning.replan(edit state, march(3))
  state
}

fn State.end_tour_on(edit self, last: Int) {
  @tour = Tour { base: "a", first_day: march(2), last_day: march(last), daily_minutes: 120 }
  planning.replan(edit self, march(3))
}

test "a shorter tour can't leave out a blocked visit" {
  expect broken_from(cut_off(), :planner, state => state.end_tour_on(4)) == ""
  expect broken_from(cut_off(), :planner, state => state.end_tour_on(3))
    == "no visit after today is left outside the tour"
}

test "a visit that was saved outside the tour doesn't stand in the way of a change to it" {
  var before = cut_off()
  before.end_tour_on(3)
  tour = Tour { base: "a", first_day: march(2), last_day: march(each(3, 4)), daily_minutes: 100 }
  expect broken_from(before, :planner, state => tour_edits.set(edit state, tour, march(3))) == ""
}

test "the van can't halt on a day when a show would fit" {
  rule = "the van halts only if no show would fit"
  expect broken_by(:planner, state => state.add_fair_in_a(1)) == rule

  // It's too far from the night before, or too soon after the show on the 2nd.
  expect broken_by(:planner, state => {
    state.add_fair_in_a(1)
    state.roads.put(("b", "c"), Road { minutes: 61 })
    state.edit_stop(4, stop => stop.minutes = 61)
  }) == ""

  expect broken_by(:planner, state => {
    state.add_fair_in_a(1)
    expect state.villages.update("a", village => village.waiting_days = 3)
  }) == ""
}

// Has the van drive to a halt on the 4th. Ann's visit is gone, and no show fits after the 3rd.
fn State.drive_to_halt(edit self, route: List<Text>) {
  @visits.remove("v")
  expect @villages.update("c", village => village.markets = [])
  @stay_in(route[route.size - 1], from: 4)
  @edit_stop(4, stop => stop = Stop { ..stop, route, minutes: 60 * (route.size - 1) })
}

const needless_drive = "the van drives to a halt only if staying put wouldn't be better"

test "the van can't drive to a halt at the end of the tour, unless a rest is fixed there" {
  fixed: List<(Text?, Text)> = [(none, needless_drive), ("b", needless_drive), ("c", "")]
  for (village, expected) in fixed {
    var before = planned()
    before.visits.remove("v")
    before.rests.put(march(5), FixedRest { village })
    expect broken_from(before, :planner, state => state.drive_to_halt(["b", "c"])) == expected
  }
}

test "the van can't drive to a halt if the next day's drive would be shorter without it" {
  var before = planned()
  before.visits.remove("v")
  before.add_fair_in_a(1)
  fifth = DayOfYear { month: 3, day: 5 }

  // Going to a by way of a halt in c takes 120 minutes.
  direct_roads = [
    (Road { minutes: 119 }, needless_drive),
    (Road { minutes: 120 }, ""),
    (Road { minutes: 119, closed: [Season { from: fifth, through: fifth }] }, ""),
  ]

  for (direct, expected) in direct_roads {
    expect broken_from(before, :planner, state => {
      state.roads.put(("a", "b"), direct)
      state.edit_stop(3, stop => stop.minutes = direct.minutes)
      state.roads.put(("a", "c"), Road { minutes: 60 })
      state.drive_to_halt(["b", "c"])
      state.stops.put(march(5), Stop { ..back_in_a, route: ["c", "a"], minutes: 60 })
    }) == expected
  }
}

test "data from an earlier release loses its needless drives at the next start" {
  var before = planned()
  before.drive_to_halt(["b", "c"])
  expect broken_from(before, :newcomer, state => {
    upgrades.mend(edit state, march(3))
    expect state.stops.get(march(4))?.route == ["b"]
  }) == ""
}

test "a blocked visit excuses a halt only until its day comes" {
  for (day, expected) in [(4, ""), (3, "the van halts only if no show would fit")] {
    var before = planned()
    before.stay_in("b", from: 4)
    before.visits.put("v", Visit { ..anns_visit(), date: march(day) })
    expect broken_from(before, :planner, state => {
      expect state.villages.update("c", village => village.name = "Chandpur")
    }) == expected
  }
}

test "data from an earlier release catches up with a visit that was missed long ago" {
  var before = planned()
  before.stay_in("b", from: 4)
  before.visits.put("v", Visit { ..anns_visit(), date: march(2) })
  before.planned_from = none
  expect broken_from(before, :newcomer, state => {
    planning.catch_up(edit state, march(3))
    expect state.stops.get(march(4))?.purpose == :suggested
  }) == ""
}

fn State.set_limit(edit self, days: Int) {
  if edit @tour is some(current) { current.max_work_days = days }
}

test "after today, the crew can't be planned to work past the limit" {
  rule = "the crew never works past the limit"
  expect broken_by(:planner, state => state.set_limit(3)) == ""
  expect broken_by(:planner, state => state.set_limit(2)) == rule

  // A drive with no show is work too.
  expect broken_by(:planner, state => {
    state.set_limit(3)
    state.stops.put(march(5), Stop { ..back_in_a, purpose: :halt, audience: 0 })
  }) == rule

  // Today is past the limit, which can't be helped.
  expect broken_from(cut_off(), :planner, state => state.set_limit(1)) == ""
}

test "the limit excuses a halt only if the show would break it" {
  for (limit, expected) in [(3, ""), (4, "the van halts only if no show would fit")] {
    expect broken_by(:planner, state => {
      state.set_limit(limit)
      state.add_fair_in_a(1)
    }) == expected
  }
}

test "a rest that could be moved doesn't excuse a blocked visit" {
  // Ann's visit is on the 5th, after a rest in b.
  var before = planned()
  before.stay_in("b", from: 4)
  before.visits.put("v", Visit { ..anns_visit(), date: march(5) })
  expect before.villages.update("c", village => village.markets = [])
  before.stops.put(march(5), Stop {
    village: "c",
    purpose: :firm,
    audience: 0,
    route: ["b", "c"],
    minutes: 60,
  })

  // The way round by a takes two days, and the crew has worked for two already.
  for (limit, expected) in [(3, ""), (4, "a visit is blocked only if the van can't make it")] {
    before.set_limit(limit)
    expect broken_from(before, :planner, state => {
      state.roads.remove(("b", "c"))
      state.roads.put(("a", "c"), Road { minutes: 120 })
      state.stay_in("b", from: 4)
    }) == expected
  }

  // The crew can rest on the 4th, and then take the road that's still there.
  before.set_limit(1)
  expect broken_from(before, :planner, state => {
    state.roads.put(("b", "c"), Road { minutes: 61 })
    state.stay_in("b", from: 4)
  }) == "a visit is blocked only if the van can't make it"
}

test "only a planner fixes a rest, and only one that's on the itinerary" {
  in_c = FixedRest { village: "c" }
  expect broken_by(:planner, state => state.rests.put(march(5), in_c)) == ""
  expect broken_by(each(Role.distributor, :crew), state => state.rests.put(march(5), in_c))
    == "only a planner changes fixed rests"

  // The van rests in b on the 4th, when Ann's visit is blocked, and on the 5th.
  rule = "a rest is fixed only onto the itinerary, after today, on a date with no visit"
  for (day, village) in [(3, "b"), (4, "b"), (5, "c"), (6, "b")] {
    expect broken_from(cut_off(), :planner, state => {
      state.rests.put(march(day), FixedRest { village })
    }) == rule
  }

  var resting = planned()
  resting.stay_in("a", from: 3)
  expect broken_from(resting, :planner, state => state.rests.put(march(3), FixedRest {
    village: none,
  })) == rule
}

fn with_rest_in_c() -> State {
  var state = planned()
  rests.fix(edit state, march(5), FixedRest { village: "c" }, march(3))
  state
}

test "only a road blocks a fixed rest, and even then the crew doesn't work on its date" {
  expect broken_from(with_rest_in_c(), :distributor, state => {
    state.visits.remove("v")
    state.stay_in("b", from: 4)
  }) == "only a road can block a fixed rest"

  expect broken_from(with_rest_in_c(), :crew, state => {
    state.wash_out(("b", "c"), 4)
    state.stay_in("b", from: 4)
  }) == ""

  expect broken_from(with_rest_in_c(), :crew, state => {
    state.wash_out(("b", "c"), 4)
    state.stay_in("b", from: 4)
    state.edit_stop(5, stop => stop = Stop { ..stop, village: "a", route: ["b", "a"], minutes: 60 })
  }) == "the crew never works on a fixed rest's date"
}

test "a fixed rest excuses a halt on its day, but not a show in its village on the day before" {
  expect broken_from(with_rest_in_c(), :planner, state => state.add_fair_in_a(1)) == ""
  expect broken_from(with_rest_in_c(), :distributor, state => {
    state.visits.remove("v")
    state.edit_stop(4, stop => stop = Stop { ..stop, purpose: :halt, audience: 0 })
  }) == "the van halts only if no show would fit"
}

test "a village can't leave the map while it's the base, has a road or has a stop to come" {
  rule = "the base, the roads and the remaining stops are on the map"

  // The van spent last night in b, and stays there.
  var before = cut_off()
  before.stay_in("b", from: 2)
  before.visits.remove("v")
  before.former_names.put((march(2), "b"), "b")
  for ends in [("a", "b"), ("b", "c")] { before.roads.remove(ends) }
  for (id, expected) in [("a", rule), ("b", rule), ("c", "")] {
    expect broken_from(before, :planner, state => state.villages.remove(id)) == expected
  }

  before.roads.put(each(("b", "c"), ("c", "d")), Road { minutes: 60 })
  before.villages.put("d", Village { name: "d", waiting_days: 0 })
  expect broken_from(before, :planner, state => state.villages.remove("c")) == rule
}

test "a past stop keeps its name when its village is removed" {
  // The van had a show in a on the 1st, before this tour from b.
  var before = planned()
  before.stops.put(march(1), Stop { ..back_in_a, route: ["a"], minutes: 0 })
  before.stay_in("b", from: 2)
  before.tour = Tour { base: "b", first_day: march(2), last_day: march(5), daily_minutes: 120 }
  planning.replan(edit before, march(3))

  rule = "a past stop keeps its name when its village is removed"
  expect broken_from(before, :planner, state => map_edits.remove_village(edit state, "a", march(3)))
    == ""
  expect broken_from(before, :planner, state => {
    map_edits.remove_village(edit state, "a", march(3))
    state.former_names.remove((march(1), "a"))
  }) == rule

  map_edits.remove_village(edit before, "a", march(3))
  expect broken_from(before, :planner, state => state.former_names.put((march(1), "a"), "x"))
    == rule
}

test "a washout behind the van doesn't go with its road or its village" {
  rule = "a washout behind the van doesn't go with its road"
  for (closed_from, expected) in [(3, ""), (4, rule)] {
    var before = cut_off()
    before.wash_out(("b", "c"), closed_from)
    expect broken_from(before, :planner, state => {
      if each(false, true) { state.villages.remove("c") }
      state.roads.remove(("b", "c"))
    }) == expected
  }
}
