// Proposes the rates that end a customer's losses. A call goes up to its cost plus the markup on
// just the days that it would lose money, and every other call keeps the price that it has.
import time { Date }
import ./customers { Customer }
import ./days { earliest, is_before }
import ./deck { Deck, Line, same_rate }
import ./digits { Digits, FullNumber }
import ./losses { loses_money }
import ./naming
import ./prices { Markup, Price }
import ./quotes { Quote }
import ./ranges { Range }
import ./routing { Supplier }

part proofs/proposals

// What the analyst has chosen. The ranges in `skipped` are left to lose money.
pub data Choices { markup: Markup, start: Date? = none, skipped: Set<Digits> = Set() }

fn Choices.markup_for(self, prefix: Digits) -> Markup? {
  if @skipped.has(prefix) { none } else { some(@markup) }
}

// A line that holds a price keeps a narrower range out of a broader increase. One that reverts
// ends an increase when the cost has come down.
pub type Purpose = raise | hold | revert

// `listed` is what the deck now gives for the line's first day, and `proposed` is what it would.
pub data Step { line: Line, purpose: Purpose, listed: Price?, proposed: Price?, cost: Price? }

pub spec fn lines_of(steps: [Step]) -> [Line] { steps.map(step => step.line) }

// A call that loses money goes up to its cost plus the markup, if there's one to add.
pub spec fn mended_price(
  deck: Deck,
  suppliers: [Supplier],
  markup: Markup?,
  number: Digits,
  day: Date,
) -> Price? {
  if markup is some(percent)
      and loses_money(deck, suppliers, number, day)
      and routing.cheapest(suppliers, number, day) is some(route) {
    return prices.marked_up(route.rate.price, percent)
  }

  deck.price(number, day)
}

pub spec fn Step.shows(
  self,
  deck: Deck,
  suppliers: [Supplier],
  markup: Markup?,
  number: Digits,
) -> Bool {
  @listed == deck.price(number, @line.from)
    and @cost == routing.cheapest(suppliers, number, @line.from)?.rate.price
    and @proposed == mended_price(deck, suppliers, markup, number, @line.from)
}

pub spec fn shows_its_range(
  step: Step,
  deck: Deck,
  suppliers: [Supplier],
  choices: Choices,
) -> Bool {
  every number: Digits {
    if ranges.is_range_of(step.line.prefix, number, deck, suppliers) {
      step.shows(deck, suppliers, choices.markup_for(step.line.prefix), number)
    }
  }
}

// The proposal has started by that day, and the analyst hasn't left the number's range out.
pub spec fn is_in_reach(
  customer: Customer,
  suppliers: [Supplier],
  choices: Choices,
  today: Date,
  number: Digits,
  day: Date,
) -> Bool {
  time.days_between(today, day) >= customer.terms.notice_days
    and (if choices.start is some(wanted) { day >= wanted })
    and not any prefix in choices.skipped {
      ranges.is_range_of(prefix, number, customer.deck, suppliers)
    }
}

// Each losing call within the proposal's reach is marked up, and every other keeps its price.
pub spec fn due_price(
  customer: Customer,
  suppliers: [Supplier],
  choices: Choices,
  today: Date,
  number: Digits,
  day: Date,
) -> Price? {
  if is_in_reach(customer, suppliers, choices, today, number, day) {
    mended_price(customer.deck, suppliers, choices.markup, number, day)
  } else {
    customer.deck.price(number, day)
  }
}

pub fn propose(
  customer: Customer,
  suppliers: [Supplier],
  choices: Choices,
  today: Date,
) -> List<Step> {
  // Nothing that's proposed starts before the customer's notice period ends.
  claim every step in result {
    time.days_between(today, step.line.from) >= customer.terms.notice_days
  }

  // Once its lines are in the deck, every call has the price that's due.
  claim every after: Deck, number: FullNumber, day: Date {
    if after.adds(lines_of(result), customer.deck) {
      after.price(number, day) == due_price(customer, suppliers, choices, today, number, day)
    }
  }

  // No call within its reach still loses money.
  claim every after: Deck, number: FullNumber, day: Date {
    if after.adds(lines_of(result), customer.deck)
        and is_in_reach(customer, suppliers, choices, today, number, day) {
      not loses_money(after, suppliers, number, day)
    }
  }

  // No call gets cheaper, gains a rate or loses its rate.
  claim every after: Deck, number: FullNumber, day: Date {
    if after.adds(lines_of(result), customer.deck) {
      match customer.deck.price(number, day) {
        some(was) => after.price(number, day) is some(now) and now >= was
        none => after.price(number, day) is none
      }
    }
  }

  // It blocks no call, and reopens none.
  claim every after: Deck, number: FullNumber, day: Date {
    if after.adds(lines_of(result), customer.deck) {
      after.blocks(number, day) == customer.deck.blocks(number, day)
    }
  }

  // The prices beside each line are those of the numbers in its range, on its first day.
  claim every step in result { shows_its_range(step, customer.deck, suppliers, choices) }

  start = start_day(customer, choices, today)
  var revised = copy customer.deck
  var steps = List<Step>()

  // Broader ranges come first, so each range sees the new lines that would spill into it.
  listed = ranges.listed_in(customer.deck, suppliers)
  all_ranges = ranges.split(listed)
  for at, range in all_ranges {
    // The draft is the deck with the lines so far, and it's right for each range so far.
    invariant revised.adds(lines_of(steps), customer.deck)
    invariant is_draft(revised, customer.deck, suppliers, start)
    invariant are_mended(all_ranges[..at], revised, customer.deck, suppliers, choices, start)

    spec before = revised
    markup = choices.markup_for(range.prefix)
    added = reprice(edit revised, customer.deck, suppliers, range, markup, start)
    proof adds_both(customer.deck, steps, before, added, revised)
    proof stay_mended(
      all_ranges[..at],
      range,
      before,
      revised,
      customer.deck,
      suppliers,
      choices,
      start,
    )
    prove every step in added { shows_its_range(step, customer.deck, suppliers, choices) } by {
      example_is_enough(step, customer.deck, suppliers, choices, range.example)
    }

    steps.append(added)
  }

  prove every after: Deck, number: FullNumber, day: Date {
    if after.adds(lines_of(steps), customer.deck) {
      after.price(number, day) == due_price(customer, suppliers, choices, today, number, day)
    }
  } by {
    same_entries(after, revised, number, day)
    is_priced(revised, customer, suppliers, choices, today, start, listed, all_ranges, number, day)
  }

  steps
}

// The analyst may put the start off, but can't bring it forward.
pub fn start_day(customer: Customer, choices: Choices, today: Date) -> Date {
  claim time.days_between(today, result) >= customer.terms.notice_days
  claim if choices.start is some(wanted) { result >= wanted }
  claim result == choices.start or time.days_between(today, result) == customer.terms.notice_days

  first_allowed = customer.terms.first_allowed(today)
  if choices.start is some(wanted) and wanted > first_allowed { wanted } else { first_allowed }
}

// Adds a line to `revised` on each day from `start` on that the range's price isn't as wanted.
fn reprice(
  edit revised: Deck,
  deck: Deck,
  suppliers: [Supplier],
  range: Range,
  markup: Markup?,
  start: Date,
) -> List<Step> {
  proved require ranges.is_range_of(range.prefix, range.example, deck, suppliers)
  proved require is_draft(revised, deck, suppliers, start) and sells_no_more(revised, deck)
  claim every step in result { step.line.from >= start }
  claim every step in result {
    step.line.prefix == range.prefix and step.shows(deck, suppliers, markup, range.example)
  }

  claim revised.adds(lines_of(result), old revised)
  claim is_draft(revised, deck, suppliers, start)
  claim differs_only_at(range.prefix, revised, old revised)
  claim is_mended(revised, deck, suppliers, markup, range, start, none)
  claim sells_no_more(revised, deck) by {
    still_sells_no_more(old revised, revised, deck, suppliers, markup, range, start)
  }

  var steps = List<Step>()
  var next = some(start)
  while next is some(day) {
    invariant if next is some(first) { first >= start }
    invariant every step in steps { step.line.from >= start }
    invariant every step in steps {
      step.line.prefix == range.prefix and step.shows(deck, suppliers, markup, range.example)
    }

    invariant revised.adds(lines_of(steps), old revised)
    invariant is_draft(revised, deck, suppliers, start)
    invariant differs_only_at(range.prefix, revised, old revised)
    invariant is_mended(revised, deck, suppliers, markup, range, start, next)

    spec before = revised
    quote = quotes.quote(deck, suppliers, range.example, day)
    wanted = wanted_price(quote, markup)
    prove wanted == mended_price(deck, suppliers, markup, range.example, day)
    if revised.price(range.example, day) != wanted {
      line = Line {
        prefix: range.prefix,
        from: day,
        price: if is_redundant(revised, deck, range.prefix, day, wanted) { none } else { wanted },
        destination: naming.destination(deck, suppliers, range.prefix),
      }

      prove deck.charge_of(range.prefix, day) != :blocked
      listed = quote.sell?.price
      purpose = purpose_of(listed, wanted, steps.last()?.purpose)
      revised.put(line)
      proof stays_a_draft(before, revised, deck, suppliers, line, start)
      proof gives_wanted(old revised, before, revised, deck, suppliers, range, line, wanted)
      steps.push(Step { line, purpose, listed, proposed: wanted, cost: quote.route?.rate.price })
    }

    next = earliest(
      revised.next_change(range.example, day),
      routing.next_change(suppliers, range.example, day),
    )
    proof is_mended_until(before, revised, deck, suppliers, markup, range, start, day, next)
  }

  steps
}

fn wanted_price(quote: Quote, markup: Markup?) -> Price? {
  if quote.is_loss() and quote.route is some(route) and markup is some(percent) {
    return prices.marked_up(route.rate.price, percent)
  }

  quote.sell?.price
}

// A prefix that the proposal itself added can go again, once a broader one gives the right price.
fn is_redundant(revised: Deck, deck: Deck, prefix: Digits, day: Date, wanted: Price?) -> Bool {
  deck.charge_of(prefix, day) is none and revised.fallback(prefix, day)?.charge.price() == wanted
}

fn purpose_of(listed: Price?, proposed: Price?, previous: Purpose?) -> Purpose {
  if proposed != listed { :raise } else if previous == :raise { :revert } else { :hold }
}
