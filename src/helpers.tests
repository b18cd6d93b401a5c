// Helpers for the tests that don't run the server.
import time { Date }

pub fn date(text: Str) -> Date { Date.parse(text) else panic("that isn't a date") }

// The 1st of March 2027 is a Monday, and is the day on which a scene starts.
pub fn march(day: Int) -> Date {
  date("2027-02-28").plus_days(day) else panic("that's too far")
}
