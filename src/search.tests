import ./calendar { DayOfYear, Season }
import ./helpers { march }
import ./road { Road }

// The villages are in a line, and each is a whole day's drive from the next.
fn in_line(audiences: [List<Int>], waiting_days: WaitingDays) -> Problem {
  count = audiences[0].size
  var network = Network(count, 60), days = List<Day>()
  for village in 1..count { network.add_road(village - 1, village, Road { minutes: 60 }) }
  for index, crowds in audiences { days.push(Day { date: march(index + 1), audiences: crowds }) }
  Problem { network, waiting_days: List.filled(count, waiting_days), start: 0, days }
}

fn shown(problem: Problem) -> Text {
  best_tour(problem).map(choice => "{choice.village} {choice.purpose}").join(", ")
}

test "the van passes up a small crowd to reach a large one" {
  problem = in_line([[50, 0, 0], [0, 0, 900]], 9)
  expect shown(problem) == "1 halt, 2 suggested"
}

test "the van doesn't go back within the waiting period, or drive for nothing" {
  problem = in_line([[0, 90], [0, 50], [0, 50], [0, 50]], 2)
  expect shown(problem) == "1 suggested, 1 halt, 1 halt, 1 suggested"
}

test "a market gives way to a larger fair within its waiting period" {
  expect shown(in_line([[50], [0], [900]], 9)) == "0 halt, 0 halt, 0 suggested"
  expect shown(in_line([[50], [60], [900]], 1)) == "0 suggested, 0 halt, 0 suggested"
}

test "the day that a market gives up goes to another village" {
  expect shown(in_line([[50, 10], [0, 0], [900, 0]], 9)) == "1 suggested, 0 halt, 0 suggested"
}

test "a firm visit comes before any crowd" {
  var problem = in_line([[900, 0, 0], [900, 0, 0]], 0)
  problem.days[1].firm = Firm { village: 2, is_promised: false }
  expect shown(problem) == "1 halt, 2 firm"
}

const places = 7
type Place = Size where it < places
type Small = Int where 0 <= it <= 3
data DrawnRoad { one: Place, other: Place, length: Small, closed_on: Small }
data DrawnDay { crowds: [Small; places], firm: (Place, Bool)? }
type DrawnDays = List<DrawnDay> where it.size <= 5

// The best counts of promised and other firm visits, found by trying every tour.
fn most_visits(problem: Problem, from: Size, index: Int) -> (Int, Int) {
  day = problem.days.get(index) else return (0, 0)
  var most = (0, 0)
  for drive in problem.network.on(day.date).drives_from([from]) {
    var counts = most_visits(problem, drive.to, index + 1)
    if day.firm is some(firm) and firm.village == drive.to {
      if firm.is_promised { counts.0 += 1 } else { counts.1 += 1 }
    }

    if counts > most { most = counts }
  }

  most
}

test "no tour keeps more firm visits" (roads: [DrawnRoad; 8], drawn_days: DrawnDays, wait: Small) {
  var network = Network(places, 4), days = List<Day>()
  for drawn in roads {
    day = DayOfYear { month: 3, day: drawn.closed_on + 1 }
    closed: List<Season> = [Season { from: day, through: day }]
    network.add_road(drawn.one, drawn.other, Road { minutes: drawn.length + 1, closed })
  }

  for index, drawn in drawn_days {
    firm = drawn.firm.map(((village, is_promised)) => Firm { village, is_promised })
    days.push(Day {
      date: march(index + 1),
      audiences: drawn.crowds.map(crowd => Int(crowd)),
      firm,
    })
  }

  problem = Problem {
    network,
    waiting_days: List.filled(places, WaitingDays(wait)),
    start: 0,
    days,
  }

  choices = best_tour(problem)
  expect choices.size == days.size

  var at: Size = 0, counts = (0, 0)
  for index, choice in choices {
    expect network.on(days[index].date).route(at, choice.village) is not none
    at = choice.village
    if choice.purpose is :firm {
      expect days[index].firm is some(firm) and firm.village == at
      if days[index].firm?.is_promised == true { counts.0 += 1 } else { counts.1 += 1 }
    }

    if choice.purpose is :suggested {
      expect days[index].audiences[at] > 0 and not choices[..index].last_items(wait).has(choice)
    }
  }

  expect counts == most_visits(problem, 0, 0)
}
