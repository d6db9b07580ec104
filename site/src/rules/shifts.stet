// What some edits do to a deck's rates, range by range. The preview shows these, and a customer's
// save is judged by them.
import time { Date }
import ./days { Span, earliest, is_before }
import ./deck { Deck, Match, same_rate }
import ./digits { Digits, FullNumber }
import ./edits { Edit, applied, leaves_alone }
import ./last_prices { Covered }
import ./prices { Price }
import ./ranges { Range }

part proofs/shifts

// Days on which the edits give a range a different match. `last_price` is that of `before`, or else
// the last that the range had before its rate was deleted or blocked, even if a block covers it up.
pub data Shift { range: Range, span: Span, before: Match?, after: Match?, last_price: Price? }

// A price for numbers that never had one isn't an increase.
pub fn Shift.is_increase(self) -> Bool {
  @last_price is some(was) and @after?.charge is some(:priced(now)) and now > was
}

// The range doesn't just keep its price under another prefix, or get blocked.
pub fn Shift.reprices(self) -> Bool {
  @after?.charge != :blocked and @after?.charge != @before?.charge
}

// On each of the shift's days, its example has one match before the edits and another after them.
pub spec fn is_real(shift: Shift, deck: Deck, covered: Covered, revised: Deck) -> Bool {
  shift.before != shift.after and every day: Date {
    if shift.span.has(day) {
      describes(shift, deck, covered, revised, shift.range.example, day)
    }
  }
}

pub spec fn describes(
  shift: Shift,
  deck: Deck,
  covered: Covered,
  revised: Deck,
  number: Digits,
  day: Date,
) -> Bool {
  shift.span.has(day)
    and number.starts_with(shift.range.prefix)
    and shift.before == deck.longest_match(number, day)
    and shift.after == revised.longest_match(number, day)
    and shift.last_price == covered.last_price(deck, number, day)
}

// Returns every shift that the edits make, in dialing order and then by date.
pub fn find(deck: Deck, covered: Covered, changes: [Edit]) -> List<Shift> {
  claim changes.is_empty() or applied(deck, changes) returns _
  claim every shift in result { is_real(shift, deck, covered, applied(deck, changes)) }

  // No call's rate changes unseen, on any day, and none is blocked or reopened unseen.
  claim if applied(deck, changes) returns after {
    every number: FullNumber, day: Date {
      if after.longest_match(number, day) != deck.longest_match(number, day) {
        any shift in result { describes(shift, deck, covered, after, number, day) }
      }
    }
  }

  since = changes.map(change => change.from()).min() else return []
  revised = applied(deck, changes)
  listed = covered.listed_with(deck)
  all_ranges = ranges.within(changes.map(change => change.prefix()), listed)
  var found = List<Shift>()
  for at, range in all_ranges {
    invariant every done in all_ranges[..at] { covers(found, done, deck, covered, revised, since) }

    found.append(find_in(range, deck, covered, revised, since))
  }

  prove every number: FullNumber, day: Date {
    if revised.longest_match(number, day) != deck.longest_match(number, day) {
      any shift in found { describes(shift, deck, covered, revised, number, day) }
    }
  } by {
    is_shown(found, all_ranges, listed, changes, deck, covered, revised, since, number, day)
  }

  found
}

fn find_in(range: Range, deck: Deck, covered: Covered, revised: Deck, since: Date) -> List<Shift> {
  claim every shift in result { is_real(shift, deck, covered, revised) }
  claim covers(result, range, deck, covered, revised, since)

  covered_history = covered.history_of(range.example)
  var found = List<Shift>()
  var next = some(since)
  while next is some(from) {
    invariant every shift in found {
      shift.range == range and is_real(shift, deck, covered, revised)
    }

    invariant every day: Date {
      if since <= day
          and is_before(day, next)
          and revised.longest_match(range.example, day) != deck.longest_match(range.example, day) {
        any shift in found { shift.span.has(day) }
      }
    }

    until = earliest(
      earliest(deck.next_change(range.example, from), revised.next_change(range.example, from)),
      covered_history.next_change(from),
    )
    (before, after) =
      (deck.longest_match(range.example, from), revised.longest_match(range.example, from))
    last_price = last_prices.last_price(deck, covered_history, range.example, from)
    prove every day: Date {
      if from <= day and is_before(day, until) {
        covered.last_price(deck, range.example, day) == last_price
      }
    } by {
      last_prices.keeps_last_price(deck, covered_history, range.example, from, day)
    }

    if edit found.last() is some(last)
        and last.span.until == from
        and (last.before, last.after, last.last_price) == (before, after, last_price) {
      last.span.until = until
    } else if before != after {
      found.push(Shift { range, span: Span { from, until }, before, after, last_price })
    }

    next = until
  }

  found
}

// Returns a shift that raises a price before `first_allowed`, if there is one. Deleting a cheap
// prefix can do that as surely as a new price can.
pub fn early_increase(shifts: [Shift], first_allowed: Date) -> Shift? {
  claim match result {
    some(shift) => shifts.has(shift) and shift.is_increase() and shift.span.from < first_allowed
    none => every shift in shifts { not shift.is_increase() or shift.span.from >= first_allowed }
  }

  shifts.first_where(shift => shift.is_increase() and shift.span.from < first_allowed)
}
