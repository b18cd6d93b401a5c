import random
import ./calendar { DayOfYear, Season }
import ./helpers { march }
import ./road { Road }

// The villages are in a line, and each is a whole day's drive from the next.
fn in_line(audiences: [List<Int>], waiting_days: WaitingDays) -> Problem {
  count = audiences[0].size
  var network = Network(count, 60), days = List<Day>()
  for village in 1..count { network.add_road(village - 1, village, Road { minutes: 60 }) }
  for index, crowds in audiences { days.push(Day { date: march(index + 1), audiences: crowds }) }
  Problem { network, waiting_days: List.filled(count, waiting_days), start: 0, days }
}

fn shown(problem: Problem) -> Text {
  best_tour(problem).map(choice => "{choice.village} {choice.purpose}").join(", ")
}

test "the van passes up a small crowd to reach a large one" {
  problem = in_line([[50, 0, 0], [0, 0, 900]], 9)
  expect shown(problem) == "1 halt, 2 suggested"
}

test "the van doesn't go back within the waiting period, or drive for nothing" {
  problem = in_line([[0, 90], [0, 50], [0, 50], [0, 50]], 2)
  expect shown(problem) == "1 suggested, 1 halt, 1 halt, 1 suggested"
}

test "a market gives way to a larger fair within its waiting period" {
  expect shown(in_line([[50], [0], [900]], 9)) == "0 halt, 0 halt, 0 suggested"
  expect shown(in_line([[50], [60], [900]], 1)) == "0 suggested, 0 halt, 0 suggested"
}

test "the day that a market gives up goes to another village" {
  expect shown(in_line([[50, 10], [0, 0], [900, 0]], 9)) == "1 suggested, 0 halt, 0 suggested"
}

test "a firm visit comes before any crowd" {
  var problem = in_line([[900, 0, 0], [900, 0, 0]], 0)
  problem.days[1].firm = Firm { village: 2, is_confirmed: false }
  expect shown(problem) == "1 halt, 2 firm"
}

test "a fair on the way to a firm visit isn't lost to a small market that's nearer to it" {
  var network = Network(8, 60)
  for village in 1..=6 { network.add_road(0, village, Road { minutes: 60 }) }
  network.add_road(5, 7, Road { minutes: 60 })
  network.add_road(6, 7, Road { minutes: 30 })

  // The four larger fairs are too far from the visit.
  firm = Firm { village: 7, is_confirmed: true }
  days: List<Day> = [
    Day { date: march(1), audiences: [0, 3_000, 3_000, 3_000, 3_000, 2_900, 10, 0] },
    Day { date: march(2), audiences: List.filled(8, 0), firm },
  ]

  problem = Problem { network, waiting_days: List.filled(8, WaitingDays(0)), start: 0, days }
  expect shown(problem) == "5 suggested, 7 firm"
}

test "the crew rests on the days that cost the least crowd" {
  crowds: List<List<Int>> = [[100], [500], [200], [400], [50]]
  problem = Problem { ..in_line(crowds, 0), max_work_days: 3 }
  expect shown(problem) == "0 halt, 0 suggested, 0 suggested, 0 suggested, 0 halt"
  expect shown(Problem { ..problem, worked: 20 }) == shown(problem)
  expect shown(Problem { ..problem, max_work_days: 2, worked: 1 })
    == "0 halt, 0 suggested, 0 halt, 0 suggested, 0 suggested"
}

test "driving is work" {
  problem = Problem { ..in_line([[0, 0, 0], [0, 0, 900], [0, 0, 5]], 0), max_work_days: 1 }
  expect shown(problem) == "1 halt, 1 halt, 2 suggested"
}

test "today is work past the limit for the sake of a firm visit, but not of a crowd" {
  crowds = List<List<Int>>.filled(3, [900, 0])
  var problem = Problem { ..in_line(crowds, 0), max_work_days: 1, worked: 1 }
  problem.days[0].is_today = true
  expect shown(problem) == "0 halt, 0 suggested, 0 halt"

  problem.days[0].firm = Firm { village: 1, is_confirmed: false }
  expect shown(problem) == "1 firm, 1 halt, 0 suggested"
}

test "the van gets to a fixed rest's village by the night before" {
  var problem = in_line(List<List<Int>>.filled(4, [0, 900]), 0)
  problem.days[2].rest = Rest { place: :village(0), is_confirmed: true }
  expect shown(problem) == "1 suggested, 0 halt, 0 halt, 1 suggested"
  problem.days[2].rest = Rest { place: :anywhere, is_confirmed: true }
  expect shown(problem) == "1 suggested, 1 suggested, 1 halt, 1 suggested"
}

test "a visit comes before a rest's village, unless only the rest is confirmed" {
  var problem = in_line(List<List<Int>>.filled(3, [0, 0, 0]), 0)
  (has_visit, has_rest) = (each(false, true), each(false, true))
  problem.days[1].rest = Rest { place: :village(0), is_confirmed: has_rest }
  problem.days[2].firm = Firm { village: 2, is_confirmed: has_visit }
  expect shown(problem)
    == if has_rest and not has_visit { "0 halt, 0 halt, 0 halt" } else { "1 halt, 1 halt, 2 firm" }
}

test "today is work in spite of a fixed rest for the sake of a firm visit, but not of a crowd" {
  var problem = in_line(List<List<Int>>.filled(2, [900, 0, 0]), 0)
  problem.days[0].is_today = true
  problem.days[0].rest = Rest {
    place: each(RestPlace.village(0), :village(1), :anywhere),
    is_confirmed: false,
  }

  expect shown(problem) == "0 halt, 0 suggested"

  problem.days[1].firm = Firm { village: 2, is_confirmed: false }
  expect shown(problem) == "1 halt, 2 firm"
}

test "today is work past the limit to keep the larger of two visits" {
  var problem = Problem { ..in_line(List<List<Int>>.filled(3, [0, 0, 0, 0]), 0), start: 1 }
  problem.max_work_days = 1
  problem.worked = 1
  problem.days[0].is_today = true
  (is_confirmed, audience) = (each(false, true), each(100, 101))
  problem.days[1].firm = Firm { village: 0, is_confirmed, audience: 100 }
  problem.days[2].firm = Firm { village: 3, is_confirmed, audience }
  expect shown(problem)
    == if audience == 100 { "1 halt, 0 firm, 0 halt" } else { "2 halt, 2 halt, 3 firm" }
}

test "a confirmed visit's crowd comes before any that are blocked" {
  var problem = Problem { ..in_line(List<List<Int>>.filled(3, [0, 0, 0, 0, 0]), 0), start: 1 }
  problem.days[0].firm = Firm { village: 0, is_confirmed: true, audience: 2 }
  problem.days[1].firm = Firm { village: 3, is_confirmed: true, audience: 1 }
  problem.days[2].firm = Firm { village: 4, is_confirmed: false, audience: 100_000_000 }
  expect shown(problem) == "0 firm, 0 halt, 0 halt"
}

test "a year of the largest crowds doesn't outweigh one rest" {
  // The visits alternate between two villages. Once the road closes, the van has to stay in one.
  var problem = in_line(List<List<Int>>.filled(366, [0, 0]), 0)
  after_first_day = Season {
    from: DayOfYear { month: 3, day: 2 },
    through: DayOfYear { month: 2, day: 29 },
  }

  problem.network = Network(2, 60)
  problem.network.add_road(0, 1, Road { minutes: 60, closed: [after_first_day] })
  for index in 1..365 {
    audience = if index % 2 == 0 { 100_000_000 } else { 1 }
    problem.days[index].firm = Firm { village: index % 2, is_confirmed: true, audience }
  }

  expect best_tour(problem)[0].village == 0
  problem.days[365].rest = Rest { place: :village(1), is_confirmed: true }
  expect best_tour(problem)[0].village == 1
}

test "a rest in a removed village can't be kept, so today's gives way to one that can" {
  var problem = in_line(List<List<Int>>.filled(2, [900, 0]), 0)
  problem.days[0].is_today = true
  problem.days[0].rest = Rest { place: :removed_village, is_confirmed: false }
  expect shown(problem) == "0 halt, 0 suggested"

  problem.days[1].rest = Rest { place: :village(1), is_confirmed: false }
  expect shown(problem) == "1 halt, 1 halt"
}

test "on a map with too many drives to try, the poorest tour still gets to a firm visit" {
  // The crowds shrink along a line, and the visit is a whole day's drive beyond its end.
  var network = Network(101, 100)
  for village in 1..100 { network.add_road(village - 1, village, Road { minutes: 1 }) }
  network.add_road(99, 100, Road { minutes: 100 })
  firm = Firm { village: 100, is_confirmed: true }
  days: List<Day> = [
    Day { date: march(1), audiences: List.filled_by(101, village => 500 - village) },
    Day { date: march(2), audiences: List.filled(101, 0), firm },
  ]

  waiting_days = List.filled(101, WaitingDays(0))
  problem = Problem { network, waiting_days, start: 0, days, max_work_days: 2 }
  expect shown(problem) == "99 suggested, 100 firm"
}

const places = 7
type Place = Size where it < places
type Small = Int where 0 <= it <= 3
data DrawnRoad { one: Place, other: Place, length: Small, closed_on: Small }
data DrawnDay { crowds: [Small; places], firm: (Place, Bool)? }
type DrawnDays = List<DrawnDay> where it.size <= 5

type Limit = Int where 1 <= it <= 4

fn may_work(problem: Problem, worked: Int) -> Bool {
  problem.max_work_days is none or worked < (problem.max_work_days else 0)
}

// The best counts of confirmed and other firm visits, found by trying every tour.
fn most_visits(problem: Problem, from: Size, worked: Int, index: Int) -> (Int, Int) {
  day = problem.days.get(index) else return (0, 0)
  var most = most_visits(problem, from, 0, index + 1)
  if not may_work(problem, worked) { return most }
  for drive in problem.network.on(day.date).drives_from([from]) {
    var counts = most_visits(problem, drive.to, worked + 1, index + 1)
    if day.firm is some(firm) and firm.village == drive.to {
      if firm.is_confirmed { counts.0 += 1 } else { counts.1 += 1 }
    }

    if counts > most { most = counts }
  }

  most
}

test "no tour keeps more firm visits" (
  roads: [DrawnRoad; 8],
  drawn_days: DrawnDays,
  wait: Small,
  limit: Limit,
  worked: Small,
) {
  var network = Network(places, 4), days = List<Day>()
  for drawn in roads {
    day = DayOfYear { month: 3, day: drawn.closed_on + 1 }
    closed: List<Season> = [Season { from: day, through: day }]
    network.add_road(drawn.one, drawn.other, Road { minutes: drawn.length + 1, closed })
  }

  for index, drawn in drawn_days {
    firm = drawn.firm.map(((village, is_confirmed)) => Firm { village, is_confirmed })
    days.push(Day {
      date: march(index + 1),
      audiences: drawn.crowds.map(crowd => Int(crowd)),
      firm,
    })
  }

  problem = Problem {
    network,
    waiting_days: List.filled(places, WaitingDays(wait)),
    start: 0,
    days,
    max_work_days: each(none, some(WorkDays(limit))),
    worked,
  }

  choices = best_tour(problem)
  expect choices.size == days.size and total(problem, choices) is not none

  var at: Size = 0, counts = (0, 0)
  for index, choice in choices {
    expect network.on(days[index].date).route(at, choice.village) is not none
    at = choice.village
    if choice.purpose is :firm {
      expect days[index].firm is some(firm) and firm.village == at
      if days[index].firm?.is_confirmed == true { counts.0 += 1 } else { counts.1 += 1 }
    }

    if choice.purpose is :suggested {
      expect days[index].audiences[at] > 0 and not choices[..index].last_items(wait).has(choice)
    }
  }

  expect counts == most_visits(problem, 0, worked, 0)
}

// Eight days among villages in a line with some shortcuts. About half of them have a crowd on any
// day, and a few of those are fairs.
fn random_problem(seed: u64, count: Size, longest_wait: Small) -> Problem {
  var rng = random.new(seed), network = Network(count, 4), days = List<Day>()
  for village in 1..count {
    closed_on = DayOfYear { month: 3, day: march(1 + rng.below(20)).day }
    closed: List<Season> = [Season { from: closed_on, through: closed_on }]
    network.add_road(village - 1, village, Road { minutes: 2 + rng.below(3), closed })
    if rng.chance(0.3) {
      network.add_road(rng.below(village), village, Road { minutes: 4 })
    }
  }

  for index in 0..8 {
    audiences = List.filled_by(count, _ => {
      if rng.chance(0.5) { 0 } else if rng.chance(0.9) { rng.between(50, 500) } else { 3_000 }
    })

    firm = if rng.chance(0.1) {
      some(Firm { village: rng.below(count), is_confirmed: true })
    } else {
      none
    }

    days.push(Day { date: march(index + 1), audiences, firm })
  }

  waiting_days = List.filled_by(count, _ => WaitingDays(rng.below(longest_wait + 1)))
  Problem { network, waiting_days, start: 0, days }
}

fn with_limit(problem: Problem, limit: Limit, worked: Small = 0) -> Problem {
  Problem { ..problem, max_work_days: limit, worked }
}

// The firm visits and the crowd of a tour, or none if it can't be driven, or breaks a waiting
// period, the limit on work or a fixed rest's date.
fn total(problem: Problem, choices: [Choice]) -> (Int, Int)? {
  var at = problem.start, worked = problem.worked, visits = 0, crowd = 0
  for index, choice in choices {
    is_work = choice.village != at or choice.purpose is not :halt
    if is_work and (problem.days[index].rest is not none or not may_work(problem, worked)) {
      return none
    }

    worked = if is_work { worked + 1 } else { 0 }
    _ = try problem.network.on(problem.days[index].date).route(at, choice.village)
    at = choice.village
    if choice.purpose is :firm { visits += 1 }
    if choice.purpose is :suggested {
      if choices[..index].last_items(problem.waiting_days[at]).has(choice) { return none }
      crowd += problem.days[index].audiences[at]
    }
  }

  (visits, crowd)
}

// The best total of any tour. All that matters to a tour's future is where it is, the days worked
// in a row if there's a limit, and the shows of its last three days.
fn best_total(problem: Problem) -> (Int, Int) {
  var best = Map<(Size, Int, List<Int>), (Int, Int)>()
  best[(problem.start, problem.worked, [-1, -1, -1])] = (0, 0)
  for day in problem.days {
    var next = Map<(Size, Int, List<Int>), (Int, Int)>()
    ends = List.filled_by(
      problem.waiting_days.size,
      from => problem.network.on(day.date).drives_from([from]),
    )
    for (from, worked, recent), (visits, crowd) in best {
      for drive in ends[from] {
        to = drive.to
        var options: List<(Int, (Int, Int))> = [(-1, (visits, crowd))]
        if day.firm?.village == to { options.push((-1, (visits + 1, crowd))) }
        if day.audiences[to] > 0 and not recent.last_items(problem.waiting_days[to]).has(to) {
          options.push((to, (visits, crowd + day.audiences[to])))
        }

        for (show, score) in options {
          is_work = to != from or score != (visits, crowd)
          if is_work and (day.rest is not none or not may_work(problem, worked)) { continue }
          in_a_row = if is_work and problem.max_work_days is not none { worked + 1 } else { 0 }
          edit kept = next.get_or_insert((to, in_a_row, [recent[1], recent[2], show]), score)
          if score > kept { kept = score }
        }
      }
    }

    best = next
  }

  best.values().sorted().last() else panic("the van can always stay where it is")
}

fn found_total(problem: Problem) -> (Int, Int) {
  total(problem, best_tour(problem)) else panic("the search broke a rule")
}

type Count = Size where 1 <= it <= 20

test "with no waiting periods, the crowd is the largest possible" (seed: u64, count: Count) {
  problem = random_problem(seed, count, 0)
  expect found_total(problem) == best_total(problem)
}

test "with no waiting periods, the crowd is the largest that a limit on work allows" (
  seed: u64,
  count: Count,
  limit: Limit,
  worked: Small,
) {
  problem = with_limit(random_problem(seed, count, 0), limit, worked)
  expect found_total(problem) == best_total(problem)
}

type Eighth = Size where it < 8

fn with_rests(take problem: Problem, days: [Eighth]) -> Problem {
  for day in days {
    problem.days[day].rest = Rest { place: :anywhere, is_confirmed: true }
  }

  problem
}

test "with no waiting periods, the crowd is the largest that fixed rests allow" (
  seed: u64,
  count: Count,
  limit: Limit,
  rests: [Eighth; 2],
) {
  free = with_rests(random_problem(seed, count, 0), rests)
  problem = each(free, with_limit(free, limit))
  expect found_total(problem) == best_total(problem)
}

// Compares 300 tours with the best possible ones, in all and one by one.
fn expect_good_crowds(percent: Int, problem_for: fn(u64) -> Problem) {
  var drawn = 0, possible = 0
  for seed in 0..300 {
    problem = problem_for(u64(seed))
    (found, best) = (found_total(problem), best_total(problem))
    expect found.0 == best.0 and found.1 <= best.1
    expect found.1 * 100 >= best.1 * 85
    drawn += found.1
    possible += best.1
  }

  expect drawn * 100 >= possible * percent
}

test "on each of many maps, the crowd is close to the largest possible" {
  set_time_limit(2m)
  (count, longest_wait, percent) = each((4, 3, 99), (7, 3, 99), (12, 0, 100), (12, 3, 99))
  expect_good_crowds(percent, seed => random_problem(seed, count, longest_wait))
}

test "on each of many maps, the crowd is close to the largest that a limit on work allows" {
  set_time_limit(2m)
  count = each(4, 7, 12)
  expect_good_crowds(99, seed => with_limit(random_problem(seed, count, 3), Int(seed % 4) + 1))
}
