// Proposes the rates that end a customer's losses. A call goes up to its cost plus the markup on
// just the days that it would lose money, and every other call keeps the price that it has.
import time { Date }
import ./customers { Customer }
import ./days { earliest }
import ./deck { Deck, Line }
import ./digits { Digits }
import ./naming
import ./prices { Markup, Price }
import ./quotes { Quote }
import ./ranges { Range }
import ./routing { Supplier }

// What the analyst has chosen. The ranges in `skipped` are left to lose money.
pub data Choices { markup: Markup, start: Date? = none, skipped: Set<Digits> = Set() }

// A line that holds a price keeps a narrower range out of a broader increase. One that reverts
// ends an increase when the cost has come down.
pub type Purpose = raise | hold | revert

// `listed` is what the deck now gives for the line's first day, and `proposed` is what it would.
pub data Step { line: Line, purpose: Purpose, listed: Price?, proposed: Price?, cost: Price? }

pub fn propose(
  customer: Customer,
  suppliers: [Supplier],
  choices: Choices,
  today: Date,
) -> List<Step> {
  // Nothing that's proposed starts before the customer's notice period ends.
  claim every step in result {
    time.days_between(today, step.line.from) >= customer.terms.notice_days
  }

  start = start_day(customer, choices, today)
  var revised = copy customer.deck
  var steps = List<Step>()

  // Broader ranges come first, so each range sees the new lines that would spill into it.
  for range in ranges.split(ranges.listed_in(customer.deck, suppliers)) {
    markup = if choices.skipped.has(range.prefix) { none } else { some(choices.markup) }
    steps.append(reprice(edit revised, customer.deck, suppliers, range, markup, start))
  }

  steps
}

// The analyst may put the start off, but can't bring it forward.
pub fn start_day(customer: Customer, choices: Choices, today: Date) -> Date {
  claim time.days_between(today, result) >= customer.terms.notice_days

  first_allowed = customer.terms.first_allowed(today)
  if choices.start is some(wanted) and wanted > first_allowed { wanted } else { first_allowed }
}

// Adds a line to `revised` on each day from `start` on that the range's price isn't as wanted.
fn reprice(
  edit revised: Deck,
  deck: Deck,
  suppliers: [Supplier],
  range: Range,
  markup: Markup?,
  start: Date,
) -> List<Step> {
  claim every step in result { step.line.from >= start }

  var steps = List<Step>()
  var next = some(start)
  while next is some(day) {
    quote = quotes.quote(deck, suppliers, range.example, day)
    wanted = wanted_price(quote, markup)
    if revised.price(range.example, day) != wanted {
      line = Line {
        prefix: range.prefix,
        from: day,
        price: if is_redundant(revised, deck, range.prefix, day, wanted) { none } else { wanted },
        destination: naming.destination(deck, suppliers, range.prefix),
      }

      listed = quote.sell?.price
      purpose = purpose_of(listed, wanted, steps.last()?.purpose)
      revised.put(line)
      steps.push(Step { line, purpose, listed, proposed: wanted, cost: quote.route?.rate.price })
    }

    next = earliest(
      revised.next_change(range.example, day),
      routing.next_change(suppliers, range.example, day),
    )
  }

  steps
}

fn wanted_price(quote: Quote, markup: Markup?) -> Price? {
  if quote.is_loss() and quote.route is some(route) and markup is some(percent) {
    return prices.marked_up(route.rate.price, percent)
  }

  quote.sell?.price
}

// A prefix that the proposal itself added can go again, once a broader one gives the right price.
fn is_redundant(revised: Deck, deck: Deck, prefix: Digits, day: Date, wanted: Price?) -> Bool {
  deck.price_of(prefix, day) is none and revised.fallback(prefix, day)?.price == wanted
}

fn purpose_of(listed: Price?, proposed: Price?, previous: Purpose?) -> Purpose {
  if proposed != listed { :raise } else if previous == :raise { :revert } else { :hold }
}
