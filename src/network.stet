// Where the van can get to in one day. A village here is a number, counted from 0.
import time { Date }
import ./road { Minutes, Road }

data Link { to: Size, minutes: Minutes, road: Size }

pub type Network { daily_minutes: Minutes, roads: List<Road>, links: List<List<Link>> }

pub fn Network.new(village_count: Size, daily_minutes: Minutes) -> Network {
  Network { daily_minutes, roads: [], links: List.filled(village_count, List<Link>()) }
}

pub fn Network.add_road(edit self, one: Size, other: Size, take added: Road) {
  @links[one].push(Link { to: other, minutes: added.minutes, road: @roads.size })
  @links[other].push(Link { to: one, minutes: added.minutes, road: @roads.size })
  @roads.push(added)
}

// The network as it is on one day.
pub type OpenRoads { network: read Network, is_open: List<Bool> }

pub fn Network.on(self, date: Date) -> OpenRoads {
  OpenRoads { network: self, is_open: @roads.map(stored => stored.is_open(date)) }
}

// The quickest way to a village. `previous` is the last village before `to`.
pub data Drive { from: Size, previous: Size, to: Size, minutes: Int }

fn is_quicker(one: Drive, other: Drive) -> Bool { one.minutes < other.minutes }

// Returns one drive for each village that's within a day of any of `starts`, from the nearest of
// them. The quickest come first, and staying put is a drive of no minutes.
pub fn OpenRoads.drives_from(self, starts: [Size]) -> List<Drive> { @drives_in_turn([copy starts]) }

// Returns each group's drives in turn, apart from those that an earlier group makes as quickly. So
// a village always has a drive from the first group that can reach it. It leaves out the remaining
// groups once it has `enough` drives.
pub fn OpenRoads.drives_in_turn(self, groups: [List<Size>], enough: Size? = none) -> List<Drive> {
  var quickest = List.filled(@network.links.size, @network.daily_minutes + 1)
  var drives = List<Drive>()
  for starts in groups {
    drives.append(@quicker_drives(starts, edit quickest))
    if enough is some(count) and drives.size >= count { break }
  }

  drives
}

// Returns the drives that beat the minutes in `quickest`, and lowers those to match.
fn OpenRoads.quicker_drives(self, starts: [Size], edit quickest: List<Int>) -> List<Drive> {
  var waiting = Heap<Drive>(), drives = List<Drive>()
  for start in starts {
    quickest[start] = 0
    waiting.push(Drive { from: start, previous: start, to: start, minutes: 0 }, is_quicker)
  }

  while waiting.pop(is_quicker) is some(drive) {
    if drive.minutes > quickest[drive.to] { continue }
    drives.push(drive)
    for link in @network.links[drive.to] {
      minutes = drive.minutes + link.minutes
      if minutes < quickest[link.to] and @is_open[link.road] {
        quickest[link.to] = minutes
        waiting.push(
          Drive { from: drive.from, previous: drive.to, to: link.to, minutes },
          is_quicker,
        )
      }
    }
  }

  drives
}

// The villages that the van passes, including both ends.
pub data Route { villages: List<Size>, minutes: Int }

// Returns the quickest route, or none if it can't be driven in a day.
pub fn OpenRoads.route(self, from: Size, to: Size) -> Route? {
  drives = @drives_from([from])
  arrival = try drives.first_where(drive => drive.to == to)

  // A village always comes after the one that it's reached through.
  var villages: List<Size> = [to], at = to
  for _, drive in reverse drives {
    if drive.to == at and at != from {
      at = drive.previous
      villages.push(at)
    }
  }

  Route { villages: villages.reversed(), minutes: arrival.minutes }
}
