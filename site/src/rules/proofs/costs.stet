// Why comparing two timelines finds just the days on which a call loses money.
part of costs

spec fn are_timelines(
  timelines: Timelines,
  deck: Deck,
  suppliers: [Supplier],
  since: Date,
) -> Bool {
  every prefix, periods in timelines { is_timeline(periods, deck, suppliers, prefix, since) }
}

// This is what `quotes.timeline` claims of its result.
spec fn is_timeline(
  periods: [Period],
  deck: Deck,
  suppliers: [Supplier],
  number: Digits,
  since: Date,
) -> Bool {
  (every period in periods {
    since <= period.span.from and every day: Date {
      if period.span.has(day) { quotes.is_right(period.quote, deck, suppliers, number, day) }
    }
  })
    and (every day: Date {
      if day >= since {
        any period in periods { period.span.has(day) }
      }
    })
    and are_consecutive(periods)
}

spec fn are_consecutive(periods: [Period]) -> Bool {
  every later in 0..periods.size {
    every earlier in 0..later { periods[earlier].span.ends_by(periods[later].span.from) }
  }
}

// The shortfall is over before any of the periods from `start` on.
spec fn precedes(shortfall: Shortfall, periods: [Period], start: Int) -> Bool {
  every at, period in periods { at < start or shortfall.span.ends_by(period.span.from) }
}

spec fn comes_from(shortfall: Shortfall, sold: [Period], bought: [Period]) -> Bool {
  (any sale in sold {
    sale.quote.sell == shortfall.sell and is_inside(shortfall.span, sale.span)
  })
    and any purchase in bought {
      purchase.quote.route == shortfall.route and is_inside(shortfall.span, purchase.span)
    }
}

spec fn is_inside(inner: Span, outer: Span) -> Bool {
  every day: Date {
    if inner.has(day) { outer.has(day) }
  }
}

// If the sale's price is under the purchase's, each day that they share is in some shortfall.
spec fn covers(found: [Shortfall], sale: Period, purchase: Period) -> Bool {
  every day: Date {
    if sale.span.has(day)
        and purchase.span.has(day)
        and sale.quote.sell is some(sell)
        and purchase.quote.route is some(route)
        and sell.price < route.rate.price {
      any shortfall in found { shortfall.span.has(day) }
    }
  }
}

spec fn is_comparison(found: [Shortfall], sold: [Period], bought: [Period]) -> Bool {
  are_in_order(found)
    and (every shortfall in found { comes_from(shortfall, sold, bought) })
    and every sale in sold {
      every purchase in bought { covers(found, sale, purchase) }
    }
}

// A number sells as its longest listed prefix does.
proof fn sells_alike(sold: [Period], deck: Deck, prefix: Digits, number: Digits, since: Date) {
  require is_timeline(sold, deck, [], prefix, since) and number.starts_with(prefix)
  require every other, _ in deck.listings {
    if number.starts_with(other) { other.size <= prefix.size }
  }

  claim is_timeline(sold, deck, [], number, since)

  prove every day: Date { deck.rate(number, day) == deck.rate(prefix, day) }
}

proof fn finds_all(
  found: [Shortfall],
  sold: [Period],
  bought: [Period],
  deck: Deck,
  suppliers: [Supplier],
  number: Digits,
  since: Date,
) {
  require is_timeline(sold, deck, [], number, since)
  require is_timeline(bought, Deck {}, suppliers, number, since)
  require is_comparison(found, sold, bought)
  claim are_shortfalls(found, deck, suppliers, number, since)

  prove every shortfall in found {
    since <= shortfall.span.from and shortfall.is_real(deck, suppliers, number)
  } by {
    prove comes_from(shortfall, sold, bought)
  }
}
