// Days as the crew counts them.
import json { Json }
import time { Date }
import zone { Zone }

// India keeps this one offset from UTC all year.
const india_offset = 330m

pub fn india() -> Zone {
  Zone.from_changes(zone.Offset { seconds: india_offset.seconds(), name: "IST" }, [])
}

pub fn today(now: Moment) -> Date { time.date(now + india_offset) }

pub fn next_day(date: Date) -> Date {
  claim result > date

  date.plus_days(1) else panic("it's before the year 9999")
}

pub fn previous_day(date: Date) -> Date { date.plus_days(-1) else panic("it's after the year 0") }

// The cases are in the order of `Date.weekday`.
pub type Weekday = monday | tuesday | wednesday | thursday | friday | saturday | sunday

pub fn weekday(date: Date) -> Weekday { Weekday.all[date.weekday() - 1] }

// A day that comes every year, such as 07-01. The 29th of February is one.
pub data DayOfYear { month: time.Month, day: time.Day } where day <= time.days_in_month(2000, month)

pub DayOfYear is Shown {
  fn text(self) -> Text { "{@month.zero_pad(2)}-{@day.zero_pad(2)}" }
}

pub DayOfYear is FromText {
  misfit = "must be a month and a day, such as 07-01"

  fn read(text: Str) -> DayOfYear? {
    in_leap_year = try Date.parse("2000-{text}")
    DayOfYear { month: in_leap_year.month, day: in_leap_year.day }
  }
}

// The same days of every year, including both ends. It may run over the new year.
pub data Season is Json { from: DayOfYear, through: DayOfYear }

pub fn Season.covers(self, date: Date) -> Bool {
  claim result == is_in_season(self, date)

  (first, last) = (position(@from.month, @from.day), position(@through.month, @through.day))
  at = position(date.month, date.day)
  if first <= last { first <= at <= last } else { at >= first or at <= last }
}

// A season that runs over the new year has every day but those between its end and its start.
pub spec fn is_in_season(season: Season, date: Date) -> Bool {
  is_before_start = is_earlier(date.month, date.day, season.from.month, season.from.day)
  is_after_end = is_earlier(season.through.month, season.through.day, date.month, date.day)
  if is_earlier(season.through.month, season.through.day, season.from.month, season.from.day) {
    not (is_after_end and is_before_start)
  } else {
    not is_before_start and not is_after_end
  }
}

spec fn is_earlier(month: Int, day: Int, other_month: Int, other_day: Int) -> Bool {
  month < other_month or (month == other_month and day < other_day)
}

fn position(month: time.Month, day: time.Day) -> Int { Int(month) * 32 + day }
