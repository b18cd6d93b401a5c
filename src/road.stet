// A road between two villages. It takes the same time in both directions, and closes in both.
import time { Date }
import ./calendar { Season }

// Neither one road nor a day's driving can take more than a day.
pub type Minutes = Int where 1 <= it <= 1_440

pub type Seasons = List<Season> where it.size <= 12

pub data Road { minutes: Minutes, closed: Seasons = [] }

pub fn Road.is_open(self, date: Date) -> Bool { not @closed.any(season => season.covers(date)) }

// Returns the key of the road between two villages, which is the same from either end.
pub fn between(one: Str, other: Str) -> (Text, Text) {
  if one <= other { (one, other) } else { (other, one) }
}
