// The days that have a report, which are Monday to Friday.
import time { Date }

// A date from outside. The first and last years are left out so that every day has neighbors.
pub type Day = Date where 1 <= it.year <= 9998

pub fn is_weekday(date: Date) -> Bool { date.weekday() <= 5 }
