// The days that have a report, which are Monday to Friday.
import time { Date }

// A date from outside. The first and last years are left out so that every day has neighbors.
pub type Day = Date where 1 <= it.year <= 9998

// It's earlier than any Day, and than the weekday before one.
pub const before_all = Date { year: 0, month: 1, day: 1 }

pub fn is_weekday(date: Date) -> Bool { date.weekday() <= 5 }

// Whether they're weekdays with none between them, so that their reports neither overlap nor leave
// a gap.
spec fn are_consecutive(first: Date, second: Date) -> Bool {
  days = time.days_between(first, second)
  is_weekday(first) and is_weekday(second) and days == if first.weekday() == 5 { 3 } else { 1 }
}

pub fn previous_weekday(weekday: Date) -> Date {
  claim if is_weekday(weekday) { are_consecutive(result, weekday) }

  weekday.plus_days(if weekday.weekday() == 1 { -3 } else { -1 }) else panic("a Day has neighbors")
}

pub fn next_weekday(weekday: Date) -> Date {
  claim if is_weekday(weekday) { are_consecutive(weekday, result) }

  weekday.plus_days(if weekday.weekday() == 5 { 3 } else { 1 }) else panic("a Day has neighbors")
}

// Whether it's that date yet anywhere. The first time zone is 14 hours ahead of UTC.
pub fn has_begun(date: Date, now: Moment) -> Bool { date.start_of_day() - 14h <= now }
