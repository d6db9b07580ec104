// Suppliers list far more prefixes than a customer does. So what each one costs is worked out once,
// and then compared with the prices of every customer that uses those suppliers. Here a prefix is
// priced as if it were a number.
import time { Date }
import ./customers { Customer }
import ./days { Span }
import ./deck { Deck, Rate }
import ./digits { Digits }
import ./losses { loses_money }
import ./quotes { Period }
import ./ranges
import ./routing { Choice, Route, Supplier }

part proofs/costs

type Timelines = Map<Digits, List<Period>>

pub type Costs {
  pub readonly suppliers: List<Supplier>,
  pub readonly since: Date,
  known: Timelines,
}
  // What's remembered is what the suppliers' lists would give.
  claim are_timelines(@known, Deck {}, @suppliers, @since)

// The choice of `prefixes` only affects the speed, since any other is worked out when it's needed.
pub fn Costs.new(take suppliers: List<Supplier>, prefixes: Set<Digits>, since: Date) -> Costs {
  claim identical(result.suppliers, suppliers) and result.since == since

  known = timelines_of(prefixes.keys(), Deck {}, suppliers, since)
  Costs { suppliers, since, known }
}

// Returns the costs over each choice that the customers have. With `scopes`, just the prefixes
// under them are worked out ahead.
pub fn by_choice(
  customers: [Customer],
  suppliers: [Supplier],
  since: Date,
  scopes: [Digits]? = none,
) -> Map<Choice, Costs> {
  claim every customer in customers { result.has(customer.choice) }
  claim every choice, costs in result {
    identical(costs.suppliers, routing.used(suppliers, choice)) and costs.since == since
  }

  var found = Map<Choice, Costs>()
  for customer in customers {
    if found.has(customer.choice) { continue }
    used = routing.used(suppliers, customer.choice)
    listed = ranges.listed_in(Deck {}, used)
    prefixes = if scopes is some(outer) { ranges.listed_under(outer, listed) } else { listed }
    found[customer.choice] = Costs(used, prefixes, since)
  }

  found
}

fn timelines_of(prefixes: [Digits], deck: Deck, suppliers: [Supplier], since: Date) -> Timelines {
  claim are_timelines(result, deck, suppliers, since)
  claim every prefix in prefixes { result.has(prefix) }

  var timelines = Timelines()
  for prefix in prefixes {
    timelines[prefix] = quotes.timeline(deck, suppliers, prefix, since)
  }

  timelines
}

// Returns the prefixes, but for those that are known to have a route on every day.
pub fn Costs.not_always_carried(self, prefixes: Set<Digits>) -> Set<Digits> {
  claim every prefix in result { prefixes.has(prefix) }
  claim every prefix in prefixes {
    every day: Date {
      if day >= @since
          and every supplier in @suppliers { supplier.deck.rate(prefix, day) is none } {
        result.has(prefix)
      }
    }
  }

  var found = Set<Digits>()
  for prefix in prefixes {
    is_carried =
      @known.get(prefix) is some(periods) and periods.all(it => it.quote.route is not none)
    if not is_carried { found.add(prefix) }
  }

  found
}

// Days in a row on which a call sells for less than it costs.
pub data Shortfall { span: Span, sell: Rate, route: Route } where sell.price < route.rate.price

// The number has the shortfall's prices on all of its days.
pub spec fn Shortfall.is_real(self, deck: Deck, suppliers: [Supplier], number: Digits) -> Bool {
  every day: Date {
    if @span.has(day) {
      deck.rate(number, day) == @sell and routing.is_cheapest(@route, suppliers, number, day)
    }
  }
}

// They're real, they're in order, and they have every day from `since` on that the number loses.
pub spec fn are_shortfalls(
  found: [Shortfall],
  deck: Deck,
  suppliers: [Supplier],
  number: Digits,
  since: Date,
) -> Bool {
  (every shortfall in found {
    since <= shortfall.span.from and shortfall.is_real(deck, suppliers, number)
  })
    and are_in_order(found)
    and every day: Date {
      if day >= since and loses_money(deck, suppliers, number, day) {
        any shortfall in found { shortfall.span.has(day) }
      }
    }
}

pub spec fn are_in_order(found: [Shortfall]) -> Bool {
  every later in 0..found.size {
    every earlier in 0..later { found[earlier].span.ends_by(found[later].span.from) }
  }
}

// Returns the shortfalls of those of the prefixes that have any, for a customer with this deck.
pub fn Costs.shortfalls(self, deck: Deck, prefixes: Set<Digits>) -> Map<Digits, List<Shortfall>> {
  claim every prefix, found in result {
    prefixes.has(prefix) and are_shortfalls(found, deck, @suppliers, prefix, @since)
  }

  claim every prefix in prefixes {
    every day: Date {
      if day >= @since and loses_money(deck, @suppliers, prefix, day) { result.has(prefix) }
    }
  }

  sales = timelines_of(deck.listings.keys(), deck, [], @since)
  var by_prefix = Map<Digits, List<Shortfall>>()
  for prefix in prefixes {
    invariant every done, found in by_prefix {
      prefixes.has(done) and are_shortfalls(found, deck, @suppliers, done, @since)
    }

    invariant every done in prefixes {
      every day: Date {
        if not _rest.has(done) and day >= @since and loses_money(deck, @suppliers, done, day) {
          by_prefix.has(done)
        }
      }
    }

    found = @shortfalls_of(prefix, deck, sales)
    if not found.is_empty() { by_prefix[prefix] = found }
  }

  by_prefix
}

// `sales` has the timeline of each of the deck's own prefixes.
fn Costs.shortfalls_of(self, number: Digits, deck: Deck, sales: Timelines) -> List<Shortfall> {
  proved require are_timelines(sales, deck, [], @since)
  proved require every prefix, _ in deck.listings { sales.has(prefix) }
  claim are_shortfalls(result, deck, @suppliers, number, @since)

  for size in reverse 1..number.size + 1 {
    invariant every prefix, _ in deck.listings {
      if number.starts_with(prefix) { prefix.size < size }
    }

    sold = sales.get(number[..size]) else continue
    proof sells_alike(sold, deck, number[..size], number, @since)
    bought = @known.get(number) else quotes.timeline(Deck {}, @suppliers, number, @since)
    found = compare(sold, bought)
    proof finds_all(found, sold, bought, deck, @suppliers, number, @since)
    return found
  }

  []
}

// Takes the selling prices from one timeline, and the costs from the other.
fn compare(sold: [Period], bought: [Period]) -> List<Shortfall> {
  proved require are_consecutive(sold) and are_consecutive(bought)
  claim is_comparison(result, sold, bought)

  var found = List<Shortfall>()
  for at, sale in sold {
    invariant every it in found { comes_from(it, sold, bought) and precedes(it, sold, at) }

    sell = sale.quote.sell else continue
    for place, purchase in bought {
      invariant are_in_order(found)
      invariant every it in found { comes_from(it, sold, bought) and precedes(it, sold, at + 1) }
      invariant every it in found {
        it.span.ends_by(sale.span.from) or precedes(it, bought, place)
      }

      invariant every done in sold[..at] {
        every other in bought { covers(found, done, other) }
      }

      invariant every done in bought[..place] { covers(found, sale, done) }

      route = purchase.quote.route else continue
      if sell.price < route.rate.price and sale.span.overlap(purchase.span) is some(span) {
        found.push(Shortfall { span, sell, route })
      }
    }
  }

  found
}
