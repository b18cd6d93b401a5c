// These use the maps and the helpers in search.tests.
import ./road { Road }

fn expect_no_idle_halt(problem: Problem) {
  choices = best_tour(problem)
  for index, choice in choices {
    if choice.purpose is not :halt { continue }
    for village, audience in problem.days[index].audiences {
      var with_show = copy choices
      with_show[index] = Choice { village, purpose: :suggested }
      expect audience == 0 or total(problem, with_show) is none
    }
  }
}

test "the van never halts on a day when a show would fit" (seed: u64, longest_wait: Small) {
  expect_no_idle_halt(random_problem(seed, 12, longest_wait))
}

test "filling one halt may make room for a show on the day before" {
  for seed in 0..300 { expect_no_idle_halt(random_problem(u64(seed), 12, 3)) }
}

test "the van never halts on a day when a show would fit within a limit on work" (
  seed: u64,
  limit: Limit,
  worked: Small,
) {
  expect_no_idle_halt(with_limit(random_problem(seed, 12, 3), limit, worked))
}

test "the van never halts on a day when a show would fit between fixed rests" (
  seed: u64,
  limit: Limit,
  rests: [Eighth; 2],
) {
  free = with_rests(random_problem(seed, 12, 3), rests)
  expect_no_idle_halt(each(free, with_limit(free, limit)))
}

// The minutes of a tour that `total` accepts.
fn minutes_of(problem: Problem, choices: [Choice]) -> Int {
  var at = problem.start, minutes = 0
  for index, choice in choices {
    route = problem.network.on(problem.days[index].date).route(at, choice.village)
    minutes += route?.minutes else panic("that tour can be driven")
    at = choice.village
  }

  minutes
}

fn rests_as_asked(problem: Problem, choices: [Choice]) -> List<Bool> {
  List.filled_by(choices.size, i => problem.days[i].rest?.place == :village(choices[i].village))
}

// Tries staying put in place of each halt and the rests that follow it, and of several in a row.
fn expect_no_needless_drive(problem: Problem) {
  choices = best_tour(problem)
  (asked, minutes) = (rests_as_asked(problem, choices), minutes_of(problem, choices))
  for index in 0..choices.size {
    var staying = copy choices
    for later in index..choices.size {
      if choices[later].purpose is not :halt { break }
      staying[later].village = if index == 0 { problem.start } else { choices[index - 1].village }
      if choices.get(later + 1) == choices[later] { continue }
      if total(problem, staying) is not none and rests_as_asked(problem, staying) == asked {
        expect minutes_of(problem, staying) >= minutes
      }
    }
  }
}

test "the van never drives to a halt where staying put would lose nothing" {
  (count, longest_wait) = each((3, 8), (6, 3), (6, 8), (12, 8))
  for seed in 0..200 {
    var problem = random_problem(u64(seed), count, 0)
    problem.waiting_days = List.filled_by(count, i => WaitingDays(longest_wait - i % 3))
    if seed % 2 == 0 { problem = with_limit(problem, seed / 2 % 4 + 1) }
    if seed % 3 == 0 {
      problem.days[seed % 7 + 1].rest = Rest {
        place: :village(seed / 3 % count),
        is_confirmed: true,
      }
    }

    expect_no_needless_drive(problem)
    expect_no_idle_halt(problem)
  }
}

test "the van doesn't go round by several halts, none of which could be left out alone" {
  var problem = in_line(List<List<Int>>.filled(5, [0, 0, 0, 0, 0]), 0)
  problem.network.add_road(4, 0, Road { minutes: 60 })
  var choices = List.filled_by(5, i => Choice { village: (i + 1) % 5, purpose: :halt })
  choices[4].purpose = :firm

  expect problem.drop_needless_drives(edit choices)
  expect choices.all(choice => choice.village == 0)
}

test "a show that saves the next day's drive may make room for one some days before" {
  crowds: List<List<Int>> = [[5, 0, 0], [5, 0, 0], [0, 0, 5], [0, 0, 0]]
  var problem = Problem { ..in_line(crowds, 0), max_work_days: 3 }
  problem.network.add_road(0, 2, Road { minutes: 60 })
  var choices: List<Choice> = [
    Choice { village: 0, purpose: :halt },
    Choice { village: 0, purpose: :suggested },
    Choice { village: 1, purpose: :halt },
    Choice { village: 2, purpose: :halt },
  ]

  problem.fill_halts(edit choices)
  expect choices.map(choice => choice.purpose) == [:suggested, :suggested, :suggested, :halt]
}
