// A road between two villages. It takes the same time in both directions, and closes in both.
import time { Date }
import ./calendar { Season }

// Neither one road nor a day's driving can take more than a day.
pub type Minutes = Int where 1 <= it <= 1_440

pub type Seasons = List<Season> where it.size <= 12

// `through` is none if nobody knows how long it will last. `report_id` makes each report a change
// to its road, even if the dates are the same, which is how `State.rules` knows that there was one.
// `halt_at` is where that report said the crew would stay, which lets it change today's stop.
pub data Washout { from: Date, through: Date?, report_id: Text, halt_at: Text? = none }

pub fn Washout.is_over(self, date: Date) -> Bool { @through is some(last) and last < date }

pub data Road { minutes: Minutes, closed: Seasons = [], washout: Washout? = none }

pub spec fn is_closed(way: Road, date: Date) -> Bool {
  is_washed_out =
    way.washout is some(washout) and washout.from <= date <= (washout.through else date)
  is_washed_out or any season in way.closed { calendar.is_in_season(season, date) }
}

pub fn Road.is_open(self, date: Date) -> Bool {
  claim result == not is_closed(self, date)

  if @washout is some(washout) and washout.from <= date and not washout.is_over(date) {
    return false
  }

  not @closed.any(season => season.covers(date))
}

// Returns whether it has washed out since the van got over it today, and so closes tomorrow.
pub fn Road.has_washout_behind(self, today: Date) -> Bool {
  @washout is some(washout) and washout.from > today
}

// Returns the key of the road between two villages, which is the same from either end.
pub fn between(one: Str, other: Str) -> (Text, Text) {
  claim (result.0 == one and result.1 == other) or (result.0 == other and result.1 == one)

  if one <= other { (one, other) } else { (other, one) }
}
