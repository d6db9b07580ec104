// Finds the ranges that a customer buys, but that none of its suppliers carries.
import time { Date }
import ./costs { Costs }
import ./days { Span }
import ./deck { Deck }
import ./digits { Digits, FullNumber }
import ./quotes
import ./ranges { Range }
import ./routing { Supplier }

part proofs/unrouted

// A stretch of days on which a range is sold with no route.
pub data Unrouted { range: Range, span: Span }

pub spec fn has_no_route(deck: Deck, suppliers: [Supplier], number: Digits, day: Date) -> Bool {
  deck.rate(number, day) is not none
    and every supplier in suppliers { supplier.deck.rate(number, day) is none }
}

// The stretch is reported for this number's own range, on this day among others.
pub spec fn includes(
  stretch: Unrouted,
  deck: Deck,
  suppliers: [Supplier],
  number: Digits,
  day: Date,
) -> Bool {
  stretch.span.has(day) and ranges.is_range_of(stretch.range.prefix, number, deck, suppliers)
}

// The stretch's example is one of its calls, and all its calls are sold with no route.
pub spec fn is_true(stretch: Unrouted, deck: Deck, suppliers: [Supplier]) -> Bool {
  ranges.is_range_of(stretch.range.prefix, stretch.range.example, deck, suppliers)
    and every number: Digits, day: Date {
      if includes(stretch, deck, suppliers, number, day) {
        has_no_route(deck, suppliers, number, day)
      }
    }
}

// Returns the stretches from the costs' first day on, in dialing order and then by date.
pub fn find(deck: Deck, costs: Costs) -> List<Unrouted> {
  spec suppliers = costs.suppliers

  claim every stretch in result {
    costs.since <= stretch.span.from and is_true(stretch, deck, suppliers)
  }

  // No call that's sold with no route goes unreported.
  claim every number: FullNumber, day: Date {
    if day >= costs.since and has_no_route(deck, suppliers, number, day) {
      any stretch in result { includes(stretch, deck, suppliers, number, day) }
    }
  }

  listed = ranges.listed_in(deck, costs.suppliers)
  doubtful = costs.not_always_carried(listed)
  all_ranges = ranges.split_only(doubtful, listed)
  found = in_ranges(all_ranges, deck, costs.suppliers, costs.since)
  prove every stretch in found { is_true(stretch, deck, suppliers) } by {
    stands_for(stretch, deck, suppliers)
  }

  prove every number: FullNumber, day: Date {
    if day >= costs.since and has_no_route(deck, suppliers, number, day) {
      any stretch in found { includes(stretch, deck, suppliers, number, day) }
    }
  } by {
    is_reported(found, deck, suppliers, listed, doubtful, all_ranges, costs.since, number, day)
  }

  found
}

pub fn in_ranges(
  all_ranges: [Range],
  deck: Deck,
  suppliers: [Supplier],
  since: Date,
) -> List<Unrouted> {
  claim every stretch in result {
    all_ranges.has(stretch.range)
      and since <= stretch.span.from
      and has_evidence(stretch, deck, suppliers)
  }

  claim every range in all_ranges { covers(result, deck, suppliers, range, since) }

  var found = List<Unrouted>()
  for at, range in all_ranges {
    invariant every done in all_ranges[..at] { covers(found, deck, suppliers, done, since) }

    found.append(days_unrouted(deck, suppliers, range.example, since)
      .map(span => Unrouted { range, span }))
  }

  found
}

// A change in the selling price doesn't start a new stretch.
fn days_unrouted(deck: Deck, suppliers: [Supplier], number: Digits, since: Date) -> List<Span> {
  claim every span in result {
    since <= span.from and every day: Date {
      if span.has(day) { has_no_route(deck, suppliers, number, day) }
    }
  }

  claim every day: Date {
    if day >= since and has_no_route(deck, suppliers, number, day) {
      any span in result { span.has(day) }
    }
  }

  var spans = List<Span>()
  periods = quotes.timeline(deck, suppliers, number, since)
  for at, period in periods {
    invariant every done in periods[..at] {
      every day: Date {
        if done.quote.is_unrouted() and done.span.has(day) {
          any span in spans { span.has(day) }
        }
      }
    }

    if not period.quote.is_unrouted() { continue }
    if edit spans.last() is some(last) and last.until == period.span.from {
      last.until = period.span.until
    } else {
      spans.push(period.span)
    }
  }

  spans
}
