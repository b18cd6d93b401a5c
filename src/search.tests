import random
import ./calendar { DayOfYear, Season }
import ./helpers { march }
import ./road { Road }

// The villages are in a line, and each is a whole day's drive from the next.
fn in_line(audiences: [List<Int>], waiting_days: WaitingDays) -> Problem {
  count = audiences[0].size
  var network = Network(count, 60), days = List<Day>()
  for village in 1..count { network.add_road(village - 1, village, Road { minutes: 60 }) }
  for index, crowds in audiences { days.push(Day { date: march(index + 1), audiences: crowds }) }
  Problem { network, waiting_days: List.filled(count, waiting_days), start: 0, days }
}

fn shown(problem: Problem) -> Text {
  best_tour(problem).map(choice => "{choice.village} {choice.purpose}").join(", ")
}

test "the van passes up a small crowd to reach a large one" {
  problem = in_line([[50, 0, 0], [0, 0, 900]], 9)
  expect shown(problem) == "1 halt, 2 suggested"
}

test "the van doesn't go back within the waiting period, or drive for nothing" {
  problem = in_line([[0, 90], [0, 50], [0, 50], [0, 50]], 2)
  expect shown(problem) == "1 suggested, 1 halt, 1 halt, 1 suggested"
}

test "a market gives way to a larger fair within its waiting period" {
  expect shown(in_line([[50], [0], [900]], 9)) == "0 halt, 0 halt, 0 suggested"
  expect shown(in_line([[50], [60], [900]], 1)) == "0 suggested, 0 halt, 0 suggested"
}

test "the day that a market gives up goes to another village" {
  expect shown(in_line([[50, 10], [0, 0], [900, 0]], 9)) == "1 suggested, 0 halt, 0 suggested"
}

test "a firm visit comes before any crowd" {
  var problem = in_line([[900, 0, 0], [900, 0, 0]], 0)
  problem.days[1].firm = Firm { village: 2, is_promised: false }
  expect shown(problem) == "1 halt, 2 firm"
}

test "a fair on the way to a firm visit isn't lost to a small market that's nearer to it" {
  var network = Network(8, 60)
  for village in 1..=6 { network.add_road(0, village, Road { minutes: 60 }) }
  network.add_road(5, 7, Road { minutes: 60 })
  network.add_road(6, 7, Road { minutes: 30 })

  // The four larger fairs are too far from the visit.
  firm = Firm { village: 7, is_promised: true }
  days: List<Day> = [
    Day { date: march(1), audiences: [0, 3_000, 3_000, 3_000, 3_000, 2_900, 10, 0] },
    Day { date: march(2), audiences: List.filled(8, 0), firm },
  ]

  problem = Problem { network, waiting_days: List.filled(8, WaitingDays(0)), start: 0, days }
  expect shown(problem) == "5 suggested, 7 firm"
}

const places = 7
type Place = Size where it < places
type Small = Int where 0 <= it <= 3
data DrawnRoad { one: Place, other: Place, length: Small, closed_on: Small }
data DrawnDay { crowds: [Small; places], firm: (Place, Bool)? }
type DrawnDays = List<DrawnDay> where it.size <= 5

// The best counts of promised and other firm visits, found by trying every tour.
fn most_visits(problem: Problem, from: Size, index: Int) -> (Int, Int) {
  day = problem.days.get(index) else return (0, 0)
  var most = (0, 0)
  for drive in problem.network.on(day.date).drives_from([from]) {
    var counts = most_visits(problem, drive.to, index + 1)
    if day.firm is some(firm) and firm.village == drive.to {
      if firm.is_promised { counts.0 += 1 } else { counts.1 += 1 }
    }

    if counts > most { most = counts }
  }

  most
}

test "no tour keeps more firm visits" (roads: [DrawnRoad; 8], drawn_days: DrawnDays, wait: Small) {
  var network = Network(places, 4), days = List<Day>()
  for drawn in roads {
    day = DayOfYear { month: 3, day: drawn.closed_on + 1 }
    closed: List<Season> = [Season { from: day, through: day }]
    network.add_road(drawn.one, drawn.other, Road { minutes: drawn.length + 1, closed })
  }

  for index, drawn in drawn_days {
    firm = drawn.firm.map(((village, is_promised)) => Firm { village, is_promised })
    days.push(Day {
      date: march(index + 1),
      audiences: drawn.crowds.map(crowd => Int(crowd)),
      firm,
    })
  }

  problem = Problem {
    network,
    waiting_days: List.filled(places, WaitingDays(wait)),
    start: 0,
    days,
  }

  choices = best_tour(problem)
  expect choices.size == days.size

  var at: Size = 0, counts = (0, 0)
  for index, choice in choices {
    expect network.on(days[index].date).route(at, choice.village) is not none
    at = choice.village
    if choice.purpose is :firm {
      expect days[index].firm is some(firm) and firm.village == at
      if days[index].firm?.is_promised == true { counts.0 += 1 } else { counts.1 += 1 }
    }

    if choice.purpose is :suggested {
      expect days[index].audiences[at] > 0 and not choices[..index].last_items(wait).has(choice)
    }
  }

  expect counts == most_visits(problem, 0, 0)
}

// Eight days among villages in a line with some shortcuts. About half of them have a crowd on any
// day, and a few of those are fairs.
fn random_problem(seed: u64, count: Size, longest_wait: Small) -> Problem {
  var rng = random.new(seed), network = Network(count, 4), days = List<Day>()
  for village in 1..count {
    closed_on = DayOfYear { month: 3, day: march(1 + rng.below(20)).day }
    closed: List<Season> = [Season { from: closed_on, through: closed_on }]
    network.add_road(village - 1, village, Road { minutes: 2 + rng.below(3), closed })
    if rng.chance(0.3) {
      network.add_road(rng.below(village), village, Road { minutes: 4 })
    }
  }

  for index in 0..8 {
    audiences = List.filled_by(count, _ => {
      if rng.chance(0.5) { 0 } else if rng.chance(0.9) { rng.between(50, 500) } else { 3_000 }
    })

    firm = if rng.chance(0.1) {
      some(Firm { village: rng.below(count), is_promised: true })
    } else {
      none
    }

    days.push(Day { date: march(index + 1), audiences, firm })
  }

  waiting_days = List.filled_by(count, _ => WaitingDays(rng.below(longest_wait + 1)))
  Problem { network, waiting_days, start: 0, days }
}

// The firm visits and the crowd of a tour, or none if it can't be driven or breaks a waiting
// period.
fn total(problem: Problem, choices: [Choice]) -> (Int, Int)? {
  var at = problem.start, visits = 0, crowd = 0
  for index, choice in choices {
    _ = try problem.network.on(problem.days[index].date).route(at, choice.village)
    at = choice.village
    if choice.purpose is :firm { visits += 1 }
    if choice.purpose is :suggested {
      if choices[..index].last_items(problem.waiting_days[at]).has(choice) { return none }
      crowd += problem.days[index].audiences[at]
    }
  }

  (visits, crowd)
}

// The best total of any tour. All that matters to a tour's future is where it is, and the shows of
// its last three days.
fn best_total(problem: Problem) -> (Int, Int) {
  var best = Map<(Size, List<Int>), (Int, Int)>()
  best[(problem.start, [-1, -1, -1])] = (0, 0)
  for day in problem.days {
    var next = Map<(Size, List<Int>), (Int, Int)>()
    ends = List.filled_by(
      problem.waiting_days.size,
      from => problem.network.on(day.date).drives_from([from]),
    )
    for (from, recent), (visits, crowd) in best {
      for drive in ends[from] {
        to = drive.to
        var options: List<(Int, (Int, Int))> = [(-1, (visits, crowd))]
        if day.firm?.village == to { options.push((-1, (visits + 1, crowd))) }
        if day.audiences[to] > 0 and not recent.last_items(problem.waiting_days[to]).has(to) {
          options.push((to, (visits, crowd + day.audiences[to])))
        }

        for (show, score) in options {
          edit kept = next.get_or_insert((to, [recent[1], recent[2], show]), score)
          if score > kept { kept = score }
        }
      }
    }

    best = next
  }

  best.values().sorted().last() else panic("the van can always stay where it is")
}

fn found_total(problem: Problem) -> (Int, Int) {
  total(problem, best_tour(problem)) else panic("the search broke a rule")
}

type Count = Size where 1 <= it <= 20

test "with no waiting periods, the crowd is the largest possible" (seed: u64, count: Count) {
  problem = random_problem(seed, count, 0)
  expect found_total(problem) == best_total(problem)
}

test "on each of many maps, the crowd is close to the largest possible" {
  set_time_limit(2m)
  (count, longest_wait, percent) = each((4, 3, 99), (7, 3, 99), (12, 0, 100), (12, 3, 99))
  var drawn = 0, possible = 0
  for seed in 0..300 {
    problem = random_problem(u64(seed), count, longest_wait)
    (found, best) = (found_total(problem), best_total(problem))
    expect found.0 == best.0 and found.1 <= best.1
    expect found.1 * 100 >= best.1 * 85
    drawn += found.1
    possible += best.1
  }

  expect drawn * 100 >= possible * percent
}

fn expect_no_idle_halt(problem: Problem) {
  choices = best_tour(problem)
  for index, choice in choices {
    if choice.purpose is not :halt { continue }
    for village, audience in problem.days[index].audiences {
      var with_show = copy choices
      with_show[index] = Choice { village, purpose: :suggested }
      expect audience == 0 or total(problem, with_show) is none
    }
  }
}

test "the van never halts on a day when a show would fit" (seed: u64, longest_wait: Small) {
  expect_no_idle_halt(random_problem(seed, 12, longest_wait))
}

test "filling one halt may make room for a show on the day before" {
  for seed in 0..300 { expect_no_idle_halt(random_problem(u64(seed), 12, 3)) }
}
