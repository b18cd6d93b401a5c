import ./helpers { date }

fn season(from: Str, through: Str) -> Season {
  json.decode<Season>(json.object().put("from", from).put("through", through).finish())
}

test "a season includes both of its ends, in every year" {
  monsoon = season("07-01", "09-15")
  expect monsoon.covers(date(each("2027-07-01", "2027-09-15", "2031-08-31")))
  expect not monsoon.covers(date(each("2027-06-30", "2027-09-16")))
}

test "a season may run over the new year, and end on a leap day" {
  snow = season("12-15", "02-29")
  expect snow.covers(date(each("2027-12-15", "2028-01-01", "2028-02-29", "2029-02-28")))
  expect not snow.covers(date(each("2027-12-14", "2028-03-01", "2029-03-01")))
}

test "a day that no year has is refused" {
  expect DayOfYear.read(each("02-30", "13-01", "7-1", "", "2027-07-01")) is none
}

test "a day of the year reads back" (day: DayOfYear) { expect DayOfYear.read("{day}") == day }

test "the day changes at midnight in India" {
  midnight = date("2027-03-01").start_of_day() + 18h + 30m
  expect today(midnight - 1ms) == date("2027-03-01") and today(midnight) == date("2027-03-02")
}
