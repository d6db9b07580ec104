// Stretches of days. An end of none means that no end is in sight.
import time { Date }

// No day is earlier than this.
pub const dawn = Date { year: 0, month: 1, day: 1 }

pub fn is_before(day: Date, end: Date?) -> Bool {
  // An end isn't one of its own stretch's days.
  claim result == match end {
    some(last) => time.days_between(day, last) >= 1
    none => true
  }

  limit = end else return true
  day < limit
}

pub fn earliest(first: Date?, second: Date?) -> Date? {
  claim every other: Date {
    is_before(other, result) == (is_before(other, first) and is_before(other, second))
  }

  day = first else return second
  if is_before(day, second) { day } else { second }
}

// `from` is the first day, and `until` is the day after the last.
pub data Span { from: Date, until: Date? } where is_before(from, until)

// All of this stretch is over by that day.
pub spec fn Span.ends_by(self, day: Date) -> Bool { @until is some(end) and end <= day }

pub fn Span.has(self, day: Date) -> Bool {
  claim result
    == (time.days_between(@from, day) >= 0
      and if @until is some(end) { time.days_between(day, end) >= 1 })

  @from <= day and is_before(day, @until)
}

// Returns the days that are in both, if there are any.
pub fn Span.overlap(self, other: Span) -> Span? {
  claim every day: Date {
    (result is some(both) and both.has(day)) == (@has(day) and other.has(day))
  }

  (from, until) = (max(@from, other.from), earliest(@until, other.until))
  if is_before(from, until) { Span { from, until } } else { none }
}
