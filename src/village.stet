// A village, its crowds and its waiting period.
import json { Json }
import time { Date }
import ./calendar { Weekday }

// The planner chooses a village's id, which is used in paths.
pub type VillageId = Text where is_id(it)

fn is_id(text: Str) -> Bool {
  1 <= text.size <= 40 and text.bytes.all(byte => byte is 'a'..='z' | '0'..='9' | '-')
}

// A name that an earlier release saved may be all white space, but a new one can't.
pub type Name = Text where 1 <= it.char_count() <= 100
pub type NewName = Text where not it.is_blank()

pub type Audience = Int where 1 <= it <= 100_000_000

pub const max_waiting_days = 3_660
pub type WaitingDays = Int where 0 <= it <= max_waiting_days

pub data Market is Json { day: Weekday, audience: Audience }
pub data Fair is Json { date: Date, audience: Audience }

pub type Markets = List<Market> where it.size <= 7
pub type Fairs = List<Fair> where it.size <= 100

pub data Village is Json {
  name: Name,
  waiting_days: WaitingDays,
  markets: Markets = [],
  fairs: Fairs = [],
}

// Returns 0 on a day with no market or fair. A fair on a market day draws the market's people too,
// so the larger estimate counts, and not the sum.
pub fn Village.audience_on(self, date: Date) -> Int {
  claim is_largest_estimate(self, date, result)

  weekday = calendar.weekday(date)
  var largest = 0
  for market in @markets {
    if market.day == weekday { largest = max(largest, market.audience) }
  }

  for fair in @fairs {
    if fair.date == date { largest = max(largest, fair.audience) }
  }

  largest
}

// No market or fair on this date has a larger estimate, and unless it's 0, one of them has this
// one.
pub spec fn is_largest_estimate(village: Village, date: Date, audience: Int) -> Bool {
  weekday = calendar.weekday(date)
  (every market in village.markets { market.day != weekday or market.audience <= audience })
    and (every fair in village.fairs { fair.date != date or fair.audience <= audience })
    and (audience == 0
      or (any market in village.markets { market.day == weekday and market.audience == audience })
      or (any fair in village.fairs { fair.date == date and fair.audience == audience }))
}

// Fewer than `days` whole days lie between the two dates.
pub spec fn is_within(days: Int, one: Date, other: Date) -> Bool {
  max(one.day_number(), other.day_number()) - min(one.day_number(), other.day_number()) - 1 < days
}

// Returns whether shows on these two dates, in either order, would break the waiting period.
pub fn Village.is_too_soon(self, one: Date, other: Date) -> Bool {
  claim result == is_within(@waiting_days, one, other)

  time.days_between(one, other).abs() <= @waiting_days
}

// Returns whether any two of these shows are too close. Two that are both over no longer matter, as
// the waiting period may have been shorter then.
pub fn Village.has_clash(self, shows: [Date], today: Date) -> Bool {
  claim result == any i in 0..shows.size {
    any j in 0..i {
      (shows[i] >= today or shows[j] >= today) and is_within(@waiting_days, shows[i], shows[j])
    }
  }

  for index, one in shows {
    for other in shows[..index] {
      if (one >= today or other >= today) and @is_too_soon(one, other) { return true }
    }
  }

  false
}
