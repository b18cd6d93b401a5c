// The van's tour, and its stop on each day.
import time { Date }
import ./road { Minutes }

// The most days in a row that the crew may work.
pub type WorkDays = Int where 1 <= it <= 13

// The van sets out from `base` on the first day, and needn't come back to it.
pub data Tour {
  base: Text,
  first_day: Date,
  last_day: Date,
  daily_minutes: Minutes,
  max_work_days: WorkDays? = none,
}

// The most days that can be planned ahead.
pub const max_days = 366

pub fn Tour.includes(self, date: Date) -> Bool { @first_day <= date <= @last_day }

// Returns whether the crew may work this many days in a row.
pub fn Tour.allows_work(self, days: Int) -> Bool { days <= (@max_work_days else days) }

pub fn Tour.days_from(self, date: Date) -> List<Date> {
  claim every day in result { day >= date }
  claim every day: Date {
    result.has(day) == (day >= date and @first_day <= day <= @last_day)
  }

  (if date < @first_day { @first_day } else { date }).through(@last_day)
}

// At a halt, the van spends the night without a show.
pub type Purpose = firm | suggested | halt

// The van drives in the morning, gives its show if it has one, and stays for the night.
// - `route` has the villages that it passes, including both ends.
// - `audience` is the estimate, and is 0 at a halt.
pub data Stop { village: Text, purpose: Purpose, audience: Int, route: List<Text>, minutes: Int }

pub fn Stop.has_show(self) -> Bool { @purpose is not :halt }

// A rest has no show and no driving. Any other day of a tour is work.
pub fn Stop.is_rest(self) -> Bool { not @has_show() and @route.size == 1 }

// Returns whether its route has the road with this key.
pub fn Stop.takes(self, ends: (Text, Text)) -> Bool {
  for hop in 1..@route.size {
    if road.between(@route[hop - 1], @route[hop]) == ends { return true }
  }

  false
}

// A rest that a planner asked for, in this village or in any. Planning never edits one.
pub data FixedRest { village: Text? }
