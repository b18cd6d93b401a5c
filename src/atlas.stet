// Translates between stored villages, which have ids, and the network's, which have numbers.
import time { Date }
import ./network { Network }
import ./state { State }
import ./tour { Purpose, Stop, Tour }
import ./village { Village }

pub type Atlas {
  pub readonly villages: List<Village>,
  pub readonly network: Network,
  ids: List<Text>,
  numbers: Map<Text, Size>,
}

pub fn Atlas.new(state: State, tour: Tour) -> Atlas {
  ids = state.villages.all().keys()
  var numbers = Map<Text, Size>()
  for number, id in ids { numbers[id] = number }

  villages = state.villages.all().values()
  var atlas = Atlas { villages, network: Network(ids.size, tour.daily_minutes), ids, numbers }
  for row in state.roads.all() {
    (one, other) = (atlas.number(row.key().0), atlas.number(row.key().1))
    atlas.network.add_road(one, other, row.value())
  }

  atlas
}

// Returns none if the village has been removed.
pub fn Atlas.find(self, id: Str) -> Size? { @numbers.get(id) }

pub fn Atlas.number(self, id: Str) -> Size { @find(id) else panic("that village is on the map") }

// Returns a stop that's reached by the quickest route, or none if that's more than a day's drive.
pub fn Atlas.stop(self, date: Date, from: Size, to: Size, purpose: Purpose) -> Stop? {
  route = try @network.on(date).route(from, to)
  Stop {
    village: @ids[to],
    purpose,
    audience: if purpose is :halt { 0 } else { @villages[to].audience_on(date) },
    route: route.villages.map(number => @ids[number]),
    minutes: route.minutes,
  }
}

// Returns the quickest drive to each village that's within a day of any of `starts`.
pub fn Atlas.minutes_from(self, starts: Set<Text>, date: Date) -> Map<Text, Int> {
  drives = @network.on(date).drives_from(starts.map(id => @number(id)))
  Map.of(drives, drive => (@ids[drive.to], drive.minutes))
}
