// A customer, and the notice that it's owed before a price goes up.
import time { Date }
import ./deck { Deck, Line, same_rate }
import ./digits { Digits }
import ./edits { Shift }
import ./prices { Markup }
import ./reopening { Covered }
import ./routing { Choice }

pub type NoticeDays = Int where 0 <= it <= 3650, "must be from 0 to 3650"

// `markup` is the percentage over cost at which new rates are proposed.
pub data Terms { notice_days: NoticeDays = 7, markup: Markup = 10 }

// New rates that the customer was told of.
pub data Notice { given_on: Date, lines: List<Line> }

pub data Customer {
  key id: Int,
  name: Text,
  terms: Terms = Terms {},
  choice: Choice = none,
  deck: Deck = Deck {},
  notices: List<Notice> = [],
  covered: List<Covered> = [],
}

pub data TooSoon {}

// With seven days' notice given on the 1st, an increase may start on the 8th.
pub fn Terms.first_allowed(self, notice_day: Date) -> Date {
  claim time.days_between(notice_day, result) == @notice_days

  notice_day.plus_days(@notice_days) else panic("the notice would end after the year 9999")
}

// One of the shifts goes above a price that a block covered up, before a notice would end.
pub spec fn Customer.reopens_early(self, shifts: [Shift], today: Date) -> Bool {
  any covered in @covered {
    any shift in shifts {
      any day: Date {
        time.days_between(today, day) < @terms.notice_days
          and covered.is_exceeded(shift, @deck, day)
      }
    }
  }
}

// Returns a shift that raises a price before a notice given today would end, if there is one.
pub fn Customer.early_increase(self, shifts: [Shift], today: Date) -> Shift? {
  claim (result is not none)
    == (@reopens_early(shifts, today) or any shift in shifts {
      shift.is_increase() and time.days_between(today, shift.span.from) < @terms.notice_days
    })

  first_allowed = @terms.first_allowed(today)
  if edits.early_increase(shifts, first_allowed) is some(shift) { return shift }
  for covered in @covered {
    for shift in shifts {
      reopened = covered.increase_in(shift, @deck) else continue
      if reopened.span.from < first_allowed { return reopened }
    }
  }

  none
}

// This is the earlier customer, with these lines in its deck and in a notice that's dated today.
pub spec fn Customer.is_notified(self, earlier: Customer, lines: [Line], today: Date) -> Bool {
  (@id, @name, @terms, @choice) == (earlier.id, earlier.name, earlier.terms, earlier.choice)
    and @covered == earlier.covered
    and @deck.adds(lines, earlier.deck)
    and @notices.last() is some(notice)
    and notice.given_on == today
    and notice.lines == lines
    and @notices[..@notices.size - 1] == earlier.notices
}

// Puts proposed rates into the customer's deck. They may have been proposed on an earlier day, or
// under other terms, so their dates are checked again.
pub fn Customer.give_notice(edit self, lines: [Line], today: Date) {
  claim fails == any line in lines { time.days_between(today, line.from) < old @terms.notice_days }
  claim if fails { identical(self, old self) }

  // The deck gets just the lines that the customer is told of, and nothing else of its changes.
  claim if succeeds { @is_notified(old self, lines, today) }

  // Whatever the lines are, no call costs the customer anything different until the notice ends.
  claim every number: Digits, day: Date {
    if time.days_between(today, day) < @terms.notice_days {
      @deck.rate(number, day) == (old @deck).rate(number, day)
    }
  }

  first_allowed = @terms.first_allowed(today)
  if lines.any(line => line.from < first_allowed) { fail TooSoon {} }
  for line in lines {
    invariant every prefix: Text, day: Date {
      if day < first_allowed {
        @deck.charge_of(prefix, day) == (old @deck).charge_of(prefix, day)
      }
    }

    @deck.put(line)
  }

  @notices.push(Notice { given_on: today, lines })
}
