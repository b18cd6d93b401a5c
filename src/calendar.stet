// Days as the crew counts them.
import time { Date }

// The cases are in the order of `Date.weekday`.
pub type Weekday = monday | tuesday | wednesday | thursday | friday | saturday | sunday

pub fn weekday(date: Date) -> Weekday { Weekday.all[date.weekday() - 1] }
