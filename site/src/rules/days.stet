// Stretches of days. An end of none means that no end is in sight.
import time { Date }

pub fn is_before(day: Date, end: Date?) -> Bool {
  limit = end else return true
  day < limit
}

pub fn earliest(first: Date?, second: Date?) -> Date? {
  day = first else return second
  if is_before(day, second) { day } else { second }
}

// `from` is the first day, and `until` is the day after the last.
pub data Span { from: Date, until: Date? } where is_before(from, until)

pub fn Span.has(self, day: Date) -> Bool { @from <= day and is_before(day, @until) }
