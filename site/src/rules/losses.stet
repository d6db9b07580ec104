// Finds the ranges in which a customer pays less than the cheapest of its suppliers charges.
import time { Date }
import ./costs { Costs, Shortfall }
import ./days { Span }
import ./deck { Deck, Rate }
import ./digits { Digits, FullNumber }
import ./prices { Amount }
import ./ranges { Range }
import ./routing { Route, Supplier }

part proofs/losses

pub data Loss { range: Range, span: Span, sell: Rate, route: Route }
  where sell.price < route.rate.price

pub fn Loss.per_minute(self) -> Amount { Amount(@route.rate.price) - @sell.price }

// A call to this number on this day has exactly the loss's prices.
pub spec fn shows(
  loss: Loss,
  deck: Deck,
  suppliers: [Supplier],
  number: Digits,
  day: Date,
) -> Bool {
  number.starts_with(loss.range.prefix)
    and deck.rate(number, day) == loss.sell
    and routing.is_cheapest(loss.route, suppliers, number, day)
}

pub spec fn has_evidence(loss: Loss, deck: Deck, suppliers: [Supplier]) -> Bool {
  every day: Date {
    if loss.span.has(day) { shows(loss, deck, suppliers, loss.range.example, day) }
  }
}

// The call is sold, and can be carried, but only for more than its price.
pub spec fn loses_money(deck: Deck, suppliers: [Supplier], number: Digits, day: Date) -> Bool {
  sell = deck.rate(number, day) else return false
  is_carried = any supplier in suppliers { supplier.deck.rate(number, day) is not none }
  is_carried and every supplier in suppliers {
    if supplier.deck.rate(number, day) is some(cost) { cost.price > sell.price }
  }
}

// The loss is reported for this number's own range, on this day among others.
pub spec fn includes(
  loss: Loss,
  deck: Deck,
  suppliers: [Supplier],
  number: Digits,
  day: Date,
) -> Bool {
  loss.span.has(day) and ranges.is_range_of(loss.range.prefix, number, deck, suppliers)
}

// The losses are in dialing order, and each of a range's is over before its next begins.
pub spec fn is_in_order(found: [Loss]) -> Bool {
  every later in 0..found.size {
    every earlier in 0..later {
      (first, second) = (found[earlier], found[later])
      first.range.prefix < second.range.prefix
        or (first.range.prefix == second.range.prefix and first.span.ends_by(second.span.from))
    }
  }
}

// Returns the losses from the costs' first day on, however far ahead, in dialing order and then by
// date.
pub fn find(deck: Deck, costs: Costs) -> List<Loss> {
  spec suppliers = costs.suppliers
  spec since = costs.since

  // Each loss has an example number that shows it, on every one of its days.
  claim every loss in result {
    since <= loss.span.from and has_evidence(loss, deck, suppliers)
  }

  // The example is in the loss's range, and every other number there has the same prices.
  claim every loss in result {
    ranges.is_range_of(loss.range.prefix, loss.range.example, deck, suppliers)
  }

  claim every loss in result {
    every number: Digits, day: Date {
      if includes(loss, deck, suppliers, number, day) { shows(loss, deck, suppliers, number, day) }
    }
  }

  // No call is in two losses.
  claim is_in_order(result)
  claim every number: Digits, day: Date {
    every later in 0..result.size {
      every earlier in 0..later {
        not (includes(result[earlier], deck, suppliers, number, day)
          and includes(result[later], deck, suppliers, number, day))
      }
    }
  }

  // No call that loses money goes unreported.
  claim every number: FullNumber, day: Date {
    if day >= since and loses_money(deck, suppliers, number, day) {
      any loss in result {
        includes(loss, deck, suppliers, number, day) and shows(loss, deck, suppliers, number, day)
      }
    }
  }

  listed = ranges.listed_in(deck, costs.suppliers)
  shortfalls = costs.shortfalls(deck, listed)
  losing = Set.of(shortfalls.keys())
  all_ranges = ranges.split_only(losing, listed)
  var found = List<Loss>()
  for at, range in all_ranges {
    // Each range so far is reported on every day that its example loses money.
    invariant every done in all_ranges[..at] { covers(found, deck, suppliers, done, since) }
    invariant every loss in found { all_ranges[..at].has(loss.range) }
    invariant every loss in found {
      since <= loss.span.from and has_evidence(loss, deck, suppliers)
    }

    invariant is_in_order(found)

    added = in_range(range, shortfalls[range.prefix])
    proof is_like_its_prefix(added, shortfalls[range.prefix], deck, suppliers, range, since)
    found.append(added)
  }

  prove every loss in found {
    ranges.is_range_of(loss.range.prefix, loss.range.example, deck, suppliers)
  }

  prove every loss in found {
    every number: Digits, day: Date {
      if includes(loss, deck, suppliers, number, day) { shows(loss, deck, suppliers, number, day) }
    }
  } by {
    stands_for(loss, deck, suppliers, number, day)
  }

  prove every number: FullNumber, day: Date {
    if day >= since and loses_money(deck, suppliers, number, day) {
      any loss in found {
        includes(loss, deck, suppliers, number, day) and shows(loss, deck, suppliers, number, day)
      }
    }
  } by {
    is_reported(found, deck, suppliers, listed, losing, all_ranges, since, number, day)
  }

  found
}

// A range loses money just when its prefix does.
pub fn in_range(range: Range, shortfalls: [Shortfall]) -> List<Loss> {
  claim are_copies(result, range, shortfalls)

  shortfalls.map(it => Loss { range, span: it.span, sell: it.sell, route: it.route })
}
