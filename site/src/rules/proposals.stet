// Proposes the rates that end a customer's losses. A call goes up to its cost plus the markup on
// just the days that it would lose money, and every other call keeps the price that it has. Until
// the increases may start, the analyst can have such a call blocked.
import time { Date }
import ./customers { Customer }
import ./days { earliest, is_before }
import ./deck { Deck, Line, same_rate }
import ./digits { Digits, FullNumber }
import ./history { Charge }
import ./losses { loses_money }
import ./naming
import ./prices { Markup, Price }
import ./quotes { Quote }
import ./ranges { Range }
import ./routing { Supplier }

part proofs/proposals

// What the analyst has chosen. The ranges in `skipped` are left to lose money.
pub data Options {
  markup: Markup,
  no_sooner_than: Date? = none,
  skipped: Set<Digits> = Set(),
  blocks_meanwhile: Bool = false,
}

fn Options.markup_for(self, prefix: Digits) -> Markup? {
  if @skipped.has(prefix) { none } else { some(@markup) }
}

// A line that holds a price keeps a narrower range out of a broader increase. One that reverts
// ends an increase when the cost has come down. `spare` and `reopen` do the same for a block.
pub type Purpose = raise | hold | revert | block | spare | reopen

// `listed` is what the deck now gives for the line's first day, and `proposed` is what it would.
pub data Step { line: Line, purpose: Purpose, listed: Price?, proposed: Price?, cost: Price? }

pub spec fn lines_of(steps: [Step]) -> [Line] { steps.map(step => step.line) }

// A call that loses money goes up to its cost plus the markup, if there's one to add.
pub spec fn mended_price(
  deck: Deck,
  suppliers: [Supplier],
  markup: Markup?,
  number: Digits,
  day: Date,
) -> Price? {
  if markup is some(percent)
      and loses_money(deck, suppliers, number, day)
      and routing.cheapest(suppliers, number, day) is some(route) {
    return prices.marked_up(route.rate.price, percent)
  }

  deck.price(number, day)
}

// Before the increases start, such a call is blocked instead.
pub spec fn mended_charge(
  deck: Deck,
  suppliers: [Supplier],
  markup: Markup?,
  increases_from: Date,
  number: Digits,
  day: Date,
) -> Charge? {
  if markup is none or not loses_money(deck, suppliers, number, day) {
    return deck.charge(number, day)
  }

  if day < increases_from {
    :blocked
  } else {
    :priced(try mended_price(deck, suppliers, markup, number, day))
  }
}

pub spec fn Step.shows(
  self,
  deck: Deck,
  suppliers: [Supplier],
  markup: Markup?,
  increases_from: Date,
  number: Digits,
) -> Bool {
  @listed == deck.price(number, @line.from)
    and @cost == routing.cheapest(suppliers, number, @line.from)?.rate.price
    and @proposed
      == mended_charge(deck, suppliers, markup, increases_from, number, @line.from)?.price()
}

pub spec fn shows_its_range(
  step: Step,
  deck: Deck,
  suppliers: [Supplier],
  options: Options,
  increases_from: Date,
) -> Bool {
  every number: Digits {
    if ranges.is_range_of(step.line.prefix, number, deck, suppliers) {
      step.shows(deck, suppliers, options.markup_for(step.line.prefix), increases_from, number)
    }
  }
}

pub spec fn is_left_out(
  deck: Deck,
  suppliers: [Supplier],
  options: Options,
  number: Digits,
) -> Bool {
  any prefix in options.skipped { ranges.is_range_of(prefix, number, deck, suppliers) }
}

// The increases have started by that day, and the analyst hasn't left the number's range out.
pub spec fn is_in_reach(
  customer: Customer,
  suppliers: [Supplier],
  options: Options,
  today: Date,
  number: Digits,
  day: Date,
) -> Bool {
  time.days_between(today, day) >= customer.terms.notice_days
    and (if options.no_sooner_than is some(wanted) { day >= wanted })
    and not is_left_out(customer.deck, suppliers, options, number)
}

// The analyst has asked for blocks, and the call would lose money while it waits for an increase.
pub spec fn is_to_block(
  customer: Customer,
  suppliers: [Supplier],
  options: Options,
  today: Date,
  number: Digits,
  day: Date,
) -> Bool {
  options.blocks_meanwhile
    and day >= today
    and loses_money(customer.deck, suppliers, number, day)
    and not is_left_out(customer.deck, suppliers, options, number)
    and not is_in_reach(customer, suppliers, options, today, number, day)
}

// Each losing call within the proposal's reach is marked up, and every other keeps its price.
pub spec fn due_price(
  customer: Customer,
  suppliers: [Supplier],
  options: Options,
  today: Date,
  number: Digits,
  day: Date,
) -> Price? {
  if is_in_reach(customer, suppliers, options, today, number, day) {
    mended_price(customer.deck, suppliers, options.markup, number, day)
  } else {
    customer.deck.price(number, day)
  }
}

pub fn propose(
  customer: Customer,
  suppliers: [Supplier],
  options: Options,
  today: Date,
) -> List<Step> {
  // Without blocks, nothing that's proposed starts before the customer's notice period ends. With
  // them, nothing starts before today.
  claim every step in result {
    time.days_between(today, step.line.from)
      >= if options.blocks_meanwhile { 0 } else { customer.terms.notice_days }
  }

  // Either way, no call that's still sold has a different price until then.
  claim every after: Deck, number: FullNumber, day: Date {
    if after.adds(lines_of(result), customer.deck)
        and time.days_between(today, day) < customer.terms.notice_days {
      after.blocks(number, day) or after.price(number, day) == customer.deck.price(number, day)
    }
  }

  // Once its lines are in the deck, every call that isn't to be blocked has the price that's due,
  // which is the same with blocks or without.
  claim every after: Deck, number: FullNumber, day: Date {
    if after.adds(lines_of(result), customer.deck)
        and not is_to_block(customer, suppliers, options, today, number, day) {
      after.price(number, day) == due_price(customer, suppliers, options, today, number, day)
    }
  }

  // No call within its reach still loses money.
  claim every after: Deck, number: FullNumber, day: Date {
    if after.adds(lines_of(result), customer.deck)
        and is_in_reach(customer, suppliers, options, today, number, day) {
      not loses_money(after, suppliers, number, day)
    }
  }

  // With blocks, none does from today on, unless its range was left out.
  claim every after: Deck, number: FullNumber, day: Date {
    if after.adds(lines_of(result), customer.deck) and options.blocks_meanwhile and day >= today {
      is_left_out(customer.deck, suppliers, options, number)
        or not loses_money(after, suppliers, number, day)
    }
  }

  // No call gets cheaper or gains a rate, and none loses its rate unless it's to be blocked.
  claim every after: Deck, number: FullNumber, day: Date {
    if after.adds(lines_of(result), customer.deck)
        and not is_to_block(customer, suppliers, options, today, number, day) {
      match customer.deck.price(number, day) {
        some(was) => after.price(number, day) is some(now) and now >= was
        none => after.price(number, day) is none
      }
    }
  }

  // It blocks just those calls, on just those days, and reopens none.
  claim every after: Deck, number: FullNumber, day: Date {
    if after.adds(lines_of(result), customer.deck) {
      after.blocks(number, day)
        == (customer.deck.blocks(number, day)
          or is_to_block(customer, suppliers, options, today, number, day))
    }
  }

  // The prices beside each line are those of the numbers in its range, on its first day.
  claim if first_increase_day(customer, options, today) returns raised_on {
    every step in result {
      shows_its_range(step, customer.deck, suppliers, options, raised_on)
    }
  }

  increases_from = first_increase_day(customer, options, today)
  lines_from = first_line_day(customer, options, today)
  var revised = copy customer.deck
  var steps = List<Step>()

  // Broader ranges come first, so each range sees the new lines that would spill into it.
  listed = ranges.listed_in(customer.deck, suppliers)
  all_ranges = ranges.split(listed)
  for at, range in all_ranges {
    // The draft is the deck with the lines so far, and it's right for each range so far.
    invariant revised.adds(lines_of(steps), customer.deck)
    invariant is_draft(revised, customer.deck, suppliers, lines_from)
    invariant are_mended(
      all_ranges[..at],
      revised,
      customer.deck,
      suppliers,
      options,
      lines_from,
      increases_from,
    )

    spec before = revised
    markup = options.markup_for(range.prefix)
    added =
      reprice(edit revised, customer.deck, suppliers, range, markup, lines_from, increases_from)
    proof adds_both(customer.deck, steps, before, added, revised)
    proof stay_mended(
      all_ranges[..at],
      range,
      before,
      revised,
      customer.deck,
      suppliers,
      options,
      lines_from,
      increases_from,
    )
    prove every step in added {
      shows_its_range(step, customer.deck, suppliers, options, increases_from)
    } by {
      example_is_enough(step, customer.deck, suppliers, options, increases_from, range.example)
    }

    steps.append(added)
  }

  prove every after: Deck, number: FullNumber, day: Date {
    if after.adds(lines_of(steps), customer.deck) {
      is_as_due(after, customer, suppliers, options, today, number, day)
    }
  } by {
    same_entries(after, revised, number, day)
    is_priced(
      revised, customer, suppliers, options, today, lines_from, increases_from, listed, all_ranges,
      number, day,
    )
  }

  steps
}

// Returns the first day on which a line may start. Blocks come before the increases.
pub fn first_line_day(customer: Customer, options: Options, today: Date) -> Date {
  if options.blocks_meanwhile { today } else { first_increase_day(customer, options, today) }
}

// The analyst may put the start off, but can't bring it forward.
pub fn first_increase_day(customer: Customer, options: Options, today: Date) -> Date {
  claim time.days_between(today, result) >= customer.terms.notice_days
  claim if options.no_sooner_than is some(wanted) { result >= wanted }
  claim result == options.no_sooner_than
    or time.days_between(today, result) == customer.terms.notice_days

  first_allowed = customer.terms.first_allowed(today)
  if options.no_sooner_than is some(wanted) and wanted > first_allowed {
    wanted
  } else {
    first_allowed
  }
}

// Adds a line to `revised` on each day from `lines_from` on that the range isn't as wanted. Its
// losses are blocked before `increases_from`, and raised from then on.
fn reprice(
  edit revised: Deck,
  deck: Deck,
  suppliers: [Supplier],
  range: Range,
  markup: Markup?,
  lines_from: Date,
  increases_from: Date,
) -> List<Step> {
  proved require ranges.is_range_of(range.prefix, range.example, deck, suppliers)
  proved require is_draft(revised, deck, suppliers, lines_from) and covers_no_more(revised, deck)
  claim every step in result { step.line.from >= lines_from }
  claim every step in result {
    step.line.prefix == range.prefix
      and step.shows(deck, suppliers, markup, increases_from, range.example)
  }

  claim revised.adds(lines_of(result), old revised)
  claim is_draft(revised, deck, suppliers, lines_from)
  claim differs_only_at(range.prefix, revised, old revised)
  claim is_mended(revised, deck, suppliers, markup, range, lines_from, increases_from, none)
  claim covers_no_more(revised, deck) by {
    still_covers_no_more(
      old revised,
      revised,
      deck,
      suppliers,
      markup,
      range,
      lines_from,
      increases_from,
    )
  }

  var steps = List<Step>()
  var next = some(lines_from)
  while next is some(day) {
    invariant if next is some(coming) { coming >= lines_from }
    invariant every step in steps { step.line.from >= lines_from }
    invariant every step in steps {
      step.line.prefix == range.prefix
        and step.shows(deck, suppliers, markup, increases_from, range.example)
    }

    invariant revised.adds(lines_of(steps), old revised)
    invariant is_draft(revised, deck, suppliers, lines_from)
    invariant differs_only_at(range.prefix, revised, old revised)
    invariant is_mended(revised, deck, suppliers, markup, range, lines_from, increases_from, next)

    spec before = revised
    quote = quotes.quote(deck, suppliers, range.example, day)
    aim = aim_for(quote, deck, range, markup, day, increases_from)
    wanted = aim.charge()
    prove wanted == mended_charge(deck, suppliers, markup, increases_from, range.example, day)

    own = own_charge(aim, revised, deck, range.prefix, day)
    previous = steps.last()?.purpose
    if needs_line(revised, range, wanted, own, previous, day, increases_from) {
      destination = naming.destination(deck, suppliers, range.prefix)
      line = Line { prefix: range.prefix, from: day, charge: own, destination }
      revised.put(line)
      proof stays_a_draft(before, revised, deck, suppliers, line, lines_from)
      steps.push(Step {
        line,
        purpose: purpose_of(aim, previous, day < increases_from),
        listed: quote.sell?.price,
        proposed: wanted?.price(),
        cost: quote.route?.rate.price,
      })
    }

    if revised.charge_of(range.prefix, day) == own {
      proof gives_wanted(old revised, before, revised, deck, suppliers, range, day, wanted)
    }

    next = earliest(
      revised.next_change(range.example, day),
      routing.next_change(suppliers, range.example, day),
    )
    if day < increases_from { next = earliest(next, increases_from) }
    proof is_mended_until(
      before, revised, deck, suppliers, markup, range, lines_from, increases_from, day, next,
    )
  }

  steps
}

// What's to become of a range on one day. One that's kept has whatever the list gives it, which may
// be the list's own block, or no rate.
type Aim = block | raise(Price) | keep(Charge?)

fn Aim.charge(self) -> Charge? {
  match self {
    :block => :blocked
    :raise(price) => :priced(price)
    :keep(listed) => listed
  }
}

// A range that's left out has no markup, and is kept even if it loses money.
fn aim_for(
  quote: Quote,
  deck: Deck,
  range: Range,
  markup: Markup?,
  day: Date,
  increases_from: Date,
) -> Aim {
  if quote.is_loss() and quote.route is some(route) and markup is some(percent) {
    if day < increases_from { :block } else { :raise(prices.marked_up(route.rate.price, percent)) }
  } else {
    :keep(deck.charge(range.example, day))
  }
}

// Returns what the range's own prefix should have. A prefix that the list lacks is left out, or
// deleted again, while a broader one meets the aim. But each range that's blocked is named.
fn own_charge(aim: Aim, revised: Deck, deck: Deck, prefix: Digits, day: Date) -> Charge? {
  is_redundant = aim != :block
    and deck.charge_of(prefix, day) is none
    and revised.fallback(prefix, day)?.charge == aim.charge()
  if is_redundant { none } else { aim.charge() }
}

// The range's numbers should have the `wanted` charge, and its prefix its `own`.
fn needs_line(
  revised: Deck,
  range: Range,
  wanted: Charge?,
  own: Charge?,
  previous: Purpose?,
  day: Date,
  increases_from: Date,
) -> Bool {
  // The letter says when a block ends, even if an entry that's already listed would end it.
  if previous == :block and own != :blocked { return true }

  // Through the first day of the increases, the prefix itself has to be right, so that nothing that
  // was added for a block outlasts it. After that, only the numbers' charge matters.
  if day <= increases_from {
    revised.charge_of(range.prefix, day) != own
  } else {
    revised.charge(range.example, day) != wanted
  }
}

// `previous` is the purpose of the range's last line.
table purpose_of(aim: Aim, previous: Purpose?, is_before_increases: Bool) -> Purpose {
  :block    | _            | _     => :block
  :raise(_) | _            | _     => :raise
  :keep(_)  | some(:raise) | _     => :revert
  :keep(_)  | some(:block) | _     => :reopen
  :keep(_)  | _            | true  => :spare
  :keep(_)  | _            | false => :hold
}
