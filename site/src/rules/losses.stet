// Finds the ranges in which a customer pays less than the cheapest supplier charges.
import time { Date }
import ./days { Span }
import ./deck { Deck, Rate }
import ./digits { Digits, FullNumber }
import ./prices { Amount }
import ./quotes { Quote }
import ./ranges { Range }
import ./routing { Route, Supplier }

part proofs/losses

pub data Loss { range: Range, span: Span, sell: Rate, route: Route }
  where sell.price < route.rate.price

pub fn Loss.per_minute(self) -> Amount { Amount(@route.rate.price) - @sell.price }

// A call to this number on this day has exactly the loss's prices.
pub spec fn shows(
  loss: Loss,
  deck: Deck,
  suppliers: [Supplier],
  number: Digits,
  day: Date,
) -> Bool {
  number.starts_with(loss.range.prefix)
    and deck.rate(number, day) == loss.sell
    and routing.is_cheapest(loss.route, suppliers, number, day)
}

pub spec fn has_evidence(loss: Loss, deck: Deck, suppliers: [Supplier]) -> Bool {
  every day: Date {
    if loss.span.has(day) { shows(loss, deck, suppliers, loss.range.example, day) }
  }
}

// The call is sold, and can be carried, but only for more than its price.
pub spec fn loses_money(deck: Deck, suppliers: [Supplier], number: Digits, day: Date) -> Bool {
  sell = deck.rate(number, day) else return false
  is_carried = any supplier in suppliers { supplier.deck.rate(number, day) is not none }
  is_carried and every supplier in suppliers {
    if supplier.deck.rate(number, day) is some(cost) { cost.price > sell.price }
  }
}

// The loss is reported for this number's own range, on this day among others.
pub spec fn includes(
  loss: Loss,
  deck: Deck,
  suppliers: [Supplier],
  number: Digits,
  day: Date,
) -> Bool {
  loss.span.has(day) and ranges.is_range_of(loss.range.prefix, number, deck, suppliers)
}

// The losses are in dialing order, and each of a range's is over before its next begins.
pub spec fn is_in_order(found: [Loss]) -> Bool {
  every later in 0..found.size {
    every earlier in 0..later {
      (first, second) = (found[earlier], found[later])
      first.range.prefix < second.range.prefix
        or (first.range.prefix == second.range.prefix and first.span.ends_by(second.span.from))
    }
  }
}

// Returns the losses from `since` on, however far ahead, in dialing order and then by date.
pub fn find(deck: Deck, suppliers: [Supplier], since: Date) -> List<Loss> {
  // Each loss has an example number that shows it, on every one of its days.
  claim every loss in result {
    since <= loss.span.from and has_evidence(loss, deck, suppliers)
  }

  // The example is in the loss's range, and every other number there has the same prices.
  claim every loss in result {
    ranges.is_range_of(loss.range.prefix, loss.range.example, deck, suppliers)
  }

  claim every loss in result {
    every number: Digits, day: Date {
      if includes(loss, deck, suppliers, number, day) { shows(loss, deck, suppliers, number, day) }
    }
  }

  // No call is in two losses.
  claim is_in_order(result)
  claim every number: Digits, day: Date {
    every later in 0..result.size {
      every earlier in 0..later {
        not (includes(result[earlier], deck, suppliers, number, day)
          and includes(result[later], deck, suppliers, number, day))
      }
    }
  }

  // No call that loses money goes unreported.
  claim every number: FullNumber, day: Date {
    if day >= since and loses_money(deck, suppliers, number, day) {
      any loss in result {
        includes(loss, deck, suppliers, number, day) and shows(loss, deck, suppliers, number, day)
      }
    }
  }

  listed = ranges.listed_in(deck, suppliers)
  all_ranges = ranges.split(listed)
  var found = List<Loss>()
  for at, range in all_ranges {
    // Each range so far is reported on every day that its example loses money.
    invariant every done in all_ranges[..at] { covers(found, deck, suppliers, done, since) }
    invariant every loss in found { all_ranges[..at].has(loss.range) }
    invariant is_in_order(found)

    found.append(in_range(deck, suppliers, range, since))
  }

  prove every loss in found {
    ranges.is_range_of(loss.range.prefix, loss.range.example, deck, suppliers)
  }

  prove every loss in found {
    every number: Digits, day: Date {
      if includes(loss, deck, suppliers, number, day) { shows(loss, deck, suppliers, number, day) }
    }
  } by {
    stands_for(loss, deck, suppliers, number, day)
  }

  prove every number: FullNumber, day: Date {
    if day >= since and loses_money(deck, suppliers, number, day) {
      any loss in found {
        includes(loss, deck, suppliers, number, day) and shows(loss, deck, suppliers, number, day)
      }
    }
  } by {
    is_reported(found, deck, suppliers, listed, all_ranges, since, number, day)
  }

  found
}

// Returns one range's losses from `since` on.
pub fn in_range(deck: Deck, suppliers: [Supplier], range: Range, since: Date) -> List<Loss> {
  claim every loss in result {
    since <= loss.span.from and has_evidence(loss, deck, suppliers)
  }

  claim covers(result, deck, suppliers, range, since)
  claim is_in_order(result) and every loss in result { loss.range == range }

  var found = List<Loss>()
  periods = quotes.timeline(deck, suppliers, range.example, since)
  for at, period in periods {
    invariant every loss in found {
      every rest in at..periods.size { loss.span.ends_by(periods[rest].span.from) }
    }

    invariant every done in periods[..at] {
      if done.quote.is_loss() {
        any loss in found { loss.range == range and loss.span == done.span }
      }
    }

    Quote { sell: some(sell), route: some(route) } = period.quote else continue
    if sell.price < route.rate.price { found.push(Loss { range, span: period.span, sell, route }) }
  }

  found
}
