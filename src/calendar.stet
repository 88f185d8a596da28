// The days that have a report, which are Monday to Friday.
import time { Date }

// A date from outside. The first and last years are left out so that every day has neighbors.
pub type Day = Date where 1 <= it.year <= 9998

pub fn is_weekday(date: Date) -> Bool { date.weekday() <= 5 }

// Whether it's that date yet anywhere. The first time zone is 14 hours ahead of UTC.
pub fn has_begun(date: Date, now: Moment) -> Bool { date.start_of_day() - 14h <= now }
