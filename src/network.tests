import ./calendar { DayOfYear, Season }
import ./helpers { march }

const first_of_march = DayOfYear { month: 3, day: 1 }

fn new_road(minutes: Minutes, is_closed_on_first: Bool = false) -> Road {
  season = Season { from: first_of_march, through: first_of_march }
  Road { minutes, closed: if is_closed_on_first { [season] } else { [] } }
}

test "a route goes round a closed road, if that fits in the day" {
  var network = Network(4, 100)
  network.add_road(0, 2, new_road(30, true))
  network.add_road(0, 1, new_road(50))
  network.add_road(1, 2, new_road(50))
  network.add_road(2, 3, new_road(1))
  expect network.on(march(2)).route(0, 3) == Route { villages: [0, 2, 3], minutes: 31 }
  expect network.on(march(1)).route(0, 2) == Route { villages: [0, 1, 2], minutes: 100 }
  expect network.on(march(1)).route(0, 3) is none
  expect network.on(march(1)).route(3, 3) == Route { villages: [3], minutes: 0 }
}

type Place = Size where it < 5
type Short = Int where 1 <= it <= 6
data Drawn { one: Place, other: Place, minutes: Short, is_closed: Bool }

test "the drives are those that a plain search finds" (roads: List<Drawn>, starts: Set<Place>) {
  var network = Network(5, 8)
  for drawn in roads {
    network.add_road(drawn.one, drawn.other, new_road(drawn.minutes, drawn.is_closed))
  }

  var quickest = List.filled(5, 99)
  for start in starts { quickest[start] = 0 }
  for _ in 0..5 {
    for drawn in roads.filter(drawn => not drawn.is_closed) {
      quickest[drawn.one] = min(quickest[drawn.one], quickest[drawn.other] + drawn.minutes)
      quickest[drawn.other] = min(quickest[drawn.other], quickest[drawn.one] + drawn.minutes)
    }
  }

  open = network.on(march(1))
  drives = open.drives_from(starts.map(start => Size(start)))
  expect drives.size == quickest.count(minutes => minutes <= 8)
  for drive in drives {
    expect drive.minutes == quickest[drive.to]
    expect open.route(drive.from, drive.to)?.minutes == drive.minutes
  }
}
