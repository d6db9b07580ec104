// Both sides of a call: what the customer pays for it, and what it costs to carry.
import time { Date }
import ./days { Span, earliest, is_before }
import ./deck { Deck, Rate }
import ./digits { Digits }
import ./prices { Amount }
import ./routing { Route, Supplier }

// `sell` is none if the customer has no rate for the call, and `route` if no supplier has.
pub data Quote { sell: Rate?, route: Route? }

pub fn Quote.margin(self) -> Amount? {
  claim match (@sell, @route) {
    (some(sell), some(route)) => result?.units == sell.price.units - route.rate.price.units
    else => result is none
  }

  Amount((try @sell).price) - (try @route).rate.price
}

pub fn Quote.is_loss(self) -> Bool {
  claim result == (@sell is some(sell) and @route is some(route) and sell.price < route.rate.price)

  @margin() is some(margin) and margin < 0
}

pub fn Quote.is_unrouted(self) -> Bool { @sell is not none and @route is none }

pub spec fn is_right(
  quote: Quote,
  deck: Deck,
  suppliers: [Supplier],
  number: Digits,
  day: Date,
) -> Bool {
  quote.sell == deck.rate(number, day) and match quote.route {
    some(route) => routing.is_cheapest(route, suppliers, number, day)
    none => every supplier in suppliers { supplier.deck.rate(number, day) is none }
  }
}

pub fn quote(deck: Deck, suppliers: [Supplier], number: Digits, day: Date) -> Quote {
  claim is_right(result, deck, suppliers, number, day)

  Quote { sell: deck.rate(number, day), route: routing.cheapest(suppliers, number, day) }
}

// Days in a row that have the same quote.
pub data Period { span: Span, quote: Quote }

// Returns a number's quotes for every day from `since` on, in order.
pub fn timeline(deck: Deck, suppliers: [Supplier], number: Digits, since: Date) -> List<Period> {
  claim every period in result { since <= period.span.from }

  claim every period in result {
    every day: Date {
      if period.span.has(day) { is_right(period.quote, deck, suppliers, number, day) }
    }
  }

  claim every day: Date {
    if day >= since {
      any period in result { period.span.has(day) }
    }
  }

  // No day is in two of them.
  claim every later in 0..result.size {
    every earlier in 0..later { result[earlier].span.ends_by(result[later].span.from) }
  }

  var periods = List<Period>()
  var current = period_from(deck, suppliers, number, since)
  while current.span.until is some(until) {
    invariant every period in periods { period.span.ends_by(current.span.from) }
    invariant every day: Date {
      if since <= day < current.span.from {
        any period in periods { period.span.has(day) }
      }
    }

    next = period_from(deck, suppliers, number, until)
    if next.quote == current.quote {
      current.span.until = next.span.until
    } else {
      periods.push(replace(edit current, next))
    }
  }

  periods.push(current)
  periods
}

// Returns the days from this one until the next change in any of the decks.
fn period_from(deck: Deck, suppliers: [Supplier], number: Digits, from: Date) -> Period {
  claim result.span.from == from
  claim every day: Date {
    if result.span.has(day) { is_right(result.quote, deck, suppliers, number, day) }
  }

  until = earliest(deck.next_change(number, from), routing.next_change(suppliers, number, from))
  Period { span: Span { from, until }, quote: quote(deck, suppliers, number, from) }
}
