// Why repricing one example in each range, broadest first, gives every call its price.
part of proposals

// The range's example has its mended price on each day from `start` until `end`.
spec fn is_mended(
  revised: Deck,
  deck: Deck,
  suppliers: [Supplier],
  markup: Markup?,
  range: Range,
  start: Date,
  end: Date?,
) -> Bool {
  every day: Date {
    if start <= day and is_before(day, end) {
      revised.price(range.example, day) == mended_price(deck, suppliers, markup, range.example, day)
    }
  }
}

spec fn are_mended(
  done: [Range],
  revised: Deck,
  deck: Deck,
  suppliers: [Supplier],
  choices: Choices,
  start: Date,
) -> Bool {
  every range in done {
    is_mended(revised, deck, suppliers, choices.markup_for(range.prefix), range, start, none)
  }
}

// A draft has no prefix that isn't listed, and is the deck itself until the start.
spec fn is_draft(revised: Deck, deck: Deck, suppliers: [Supplier], start: Date) -> Bool {
  (every prefix, _ in revised.listings { ranges.is_listed(prefix, deck, suppliers) })
    and keeps_dates(revised, deck)
    and keeps_blocks(revised, deck)
    and agrees_before(start, revised, deck)
}

// The draft has an entry on each day that the deck has, so its next change is never the later.
spec fn keeps_dates(revised: Deck, deck: Deck) -> Bool {
  every prefix: Text, day: Date {
    if deck.entry_of(prefix, day) is some(entry) {
      revised.entry_of(prefix, day) is some(kept) and kept.from >= entry.from
    }
  }
}

spec fn keeps_blocks(revised: Deck, deck: Deck) -> Bool {
  every prefix: Text, day: Date {
    (revised.charge_of(prefix, day) == :blocked) == (deck.charge_of(prefix, day) == :blocked)
  }
}

spec fn agrees_before(end: Date, revised: Deck, deck: Deck) -> Bool {
  every prefix: Text, day: Date {
    if day < end { revised.entry_of(prefix, day) == deck.entry_of(prefix, day) }
  }
}

spec fn differs_only_at(own: Digits, revised: Deck, before: Deck) -> Bool {
  every prefix: Text, day: Date {
    if prefix != own {
      revised.entry_of(prefix, day) == before.entry_of(prefix, day)
    }
  }
}

// The draft prices no prefix that the deck has no rate for. So where a range should have no price,
// deleting its own is enough.
spec fn sells_no_more(revised: Deck, deck: Deck) -> Bool {
  every prefix: Digits, day: Date {
    if revised.charge_of(prefix, day) is some(:priced(_)) { deck.rate(prefix, day) is not none }
  }
}

proof fn same_entries(deck: Deck, other: Deck, number: Digits, day: Date) {
  require every prefix: Text {
    if number.starts_with(prefix) { deck.entry_of(prefix, day) == other.entry_of(prefix, day) }
  }

  claim deck.longest_match(number, day) == other.longest_match(number, day)
  claim deck.rate(number, day) == other.rate(number, day)
}

proof fn same_mended_price(
  deck: Deck,
  suppliers: [Supplier],
  markup: Markup?,
  number: Digits,
  day: Date,
  other: Digits,
  other_day: Date,
) {
  require deck.rate(number, day) == deck.rate(other, other_day)
  require every supplier in suppliers {
    supplier.deck.rate(number, day) == supplier.deck.rate(other, other_day)
  }

  claim mended_price(deck, suppliers, markup, number, day)
    == mended_price(deck, suppliers, markup, other, other_day)
}

proof fn adds_both(deck: Deck, first: [Step], middle: Deck, second: [Step], revised: Deck) {
  require middle.adds(lines_of(first), deck) and revised.adds(lines_of(second), middle)
  claim revised.adds(lines_of(first + second), deck)

  prove lines_of(first + second) == lines_of(first) + lines_of(second)
}

proof fn stays_a_draft(
  before: Deck,
  revised: Deck,
  deck: Deck,
  suppliers: [Supplier],
  line: Line,
  start: Date,
) {
  require is_draft(before, deck, suppliers, start) and revised.adds([line], before)
  require not line.is_blocked and deck.charge_of(line.prefix, line.from) != :blocked
  require line.from >= start
    and every prefix, _ in revised.listings { ranges.is_listed(prefix, deck, suppliers) }
  claim is_draft(revised, deck, suppliers, start)
  claim differs_only_at(line.prefix, revised, before)
  claim agrees_before(line.from, revised, before)

  // The line only lasts while the deck's own entry does, and that isn't a block.
  prove every day: Date {
    if revised.entry_of(line.prefix, day) != before.entry_of(line.prefix, day) {
      deck.entry_of(line.prefix, day) == deck.entry_of(line.prefix, line.from)
    }
  }
}

// A line for the range's own prefix gives its example the price that's wanted.
proof fn gives_wanted(
  first: Deck,
  before: Deck,
  revised: Deck,
  deck: Deck,
  suppliers: [Supplier],
  range: Range,
  line: Line,
  wanted: Price?,
) {
  require sells_no_more(first, deck) and keeps_blocks(before, deck)
  require deck.charge_of(range.prefix, line.from) != :blocked
  require differs_only_at(range.prefix, before, first)
    and differs_only_at(range.prefix, revised, before)
  require ranges.is_range_of(range.prefix, range.example, deck, suppliers)
  require every prefix, _ in revised.listings { ranges.is_listed(prefix, deck, suppliers) }
  require revised.charge_of(range.prefix, line.from) == line.charge() and not line.is_blocked
  require line.price == wanted
    or (line.price is none and before.fallback(range.prefix, line.from)?.charge.price() == wanted)
  require if wanted is none { deck.rate(range.example, line.from) is none }
  claim revised.price(range.example, line.from) == wanted

  if line.price is none {
    prove revised.longest_match(range.example, line.from)
      == before.fallback(range.prefix, line.from)

    // If a broader price takes over then the deck sells this call too, so some price is wanted.
    if before.fallback(range.prefix, line.from) is some(broader) and broader.charge != :blocked {
      prove deck.rate(broader.prefix, line.from) is not none
      if deck.longest_match(range.example, line.from) is some(own) and own.charge == :blocked {
        prove before.charge_of(own.prefix, line.from) == :blocked
        prove own.prefix.size <= broader.prefix.size
        prove deck.longest_match(broader.prefix, line.from) == own
      }
    }
  }
}

// A price that's right on one day stays right until the draft or a supplier next changes.
proof fn is_mended_until(
  before: Deck,
  revised: Deck,
  deck: Deck,
  suppliers: [Supplier],
  markup: Markup?,
  range: Range,
  start: Date,
  day: Date,
  next: Date?,
) {
  require is_mended(before, deck, suppliers, markup, range, start, day)
  require agrees_before(day, revised, before) and keeps_dates(revised, deck)
  require revised.price(range.example, day)
    == mended_price(deck, suppliers, markup, range.example, day)
  require next == earliest(
    revised.next_change(range.example, day),
    routing.next_change(suppliers, range.example, day),
  )
  claim is_mended(revised, deck, suppliers, markup, range, start, next)

  prove every earlier: Date {
    if earlier < day {
      revised.rate(range.example, earlier) == before.rate(range.example, earlier)
    }
  } by {
    same_entries(revised, before, range.example, earlier)
  }

  prove every later: Date {
    if day <= later and is_before(later, next) {
      mended_price(deck, suppliers, markup, range.example, later)
        == mended_price(deck, suppliers, markup, range.example, day)
    }
  } by {
    has_no_change(revised, deck, range.example, day, later)
    same_mended_price(deck, suppliers, markup, range.example, later, range.example, day)
  }
}

// The deck doesn't change before the draft does, so `reprice` needn't look at its dates.
proof fn has_no_change(revised: Deck, deck: Deck, number: Digits, day: Date, later: Date) {
  require keeps_dates(revised, deck)
  require day <= later and is_before(later, revised.next_change(number, day))
  claim deck.rate(number, later) == deck.rate(number, day)

  prove every prefix, _ in deck.listings {
    if number.starts_with(prefix) { deck.entry_of(prefix, later) == deck.entry_of(prefix, day) }
  }

  same_rate(deck, number, later, number, day)
}

proof fn still_sells_no_more(
  before: Deck,
  revised: Deck,
  deck: Deck,
  suppliers: [Supplier],
  markup: Markup?,
  range: Range,
  start: Date,
) {
  require sells_no_more(before, deck) and differs_only_at(range.prefix, revised, before)
  require is_draft(revised, deck, suppliers, start)
  require ranges.is_range_of(range.prefix, range.example, deck, suppliers)
  require is_mended(revised, deck, suppliers, markup, range, start, none)
  claim sells_no_more(revised, deck)

  prove every day: Date {
    if revised.charge_of(range.prefix, day) is some(:priced(_)) {
      deck.rate(range.prefix, day) is not none
    }
  } by {
    prove revised.price(range.example, day) is not none
    prove deck.rate(range.example, day) is not none
    same_rate(deck, range.prefix, day, range.example, day)
  }
}

// A range that comes later in dialing order is never one of an earlier example's prefixes.
proof fn stay_mended(
  done: [Range],
  range: Range,
  before: Deck,
  revised: Deck,
  deck: Deck,
  suppliers: [Supplier],
  choices: Choices,
  start: Date,
) {
  require are_mended(done, before, deck, suppliers, choices, start)
  require differs_only_at(range.prefix, revised, before)
  require ranges.is_listed(range.prefix, deck, suppliers)
  require every earlier in done {
    earlier.prefix < range.prefix
      and ranges.is_range_of(earlier.prefix, earlier.example, deck, suppliers)
  }

  claim are_mended(done, revised, deck, suppliers, choices, start)

  prove every earlier in done {
    every day: Date {
      revised.rate(earlier.example, day) == before.rate(earlier.example, day)
    }
  } by {
    prove not earlier.prefix.starts_with(range.prefix)
    same_entries(revised, before, earlier.example, day)
  }
}

// Every number is priced as its range's example is, in the draft as in all the decks.
proof fn is_priced(
  revised: Deck,
  customer: Customer,
  suppliers: [Supplier],
  choices: Choices,
  today: Date,
  start: Date,
  listed: Set<Digits>,
  all_ranges: [Range],
  number: FullNumber,
  day: Date,
) {
  spec deck = customer.deck

  require start == start_day(customer, choices, today)
  require ranges.lists_all(listed, deck, suppliers) and ranges.is_split(all_ranges, listed)
  require every prefix in listed { ranges.is_listed(prefix, deck, suppliers) }
  require every range in all_ranges { listed.has(range.prefix) }
  require is_draft(revised, deck, suppliers, start)
  require are_mended(all_ranges, revised, deck, suppliers, choices, start)

  claim revised.price(number, day) == due_price(customer, suppliers, choices, today, number, day)

  if day < start {
    same_entries(revised, deck, number, day)
    return
  }

  either = if revised.rate(number, day) is none {
    deck.rate(number, day)
  } else {
    revised.rate(number, day)
  }

  rate = either else return
  ranges.has_a_range(number, rate.prefix, listed)
  own = all_ranges.first_where(it => ranges.belongs_to(number, it.prefix, listed)) else return
  prove ranges.is_range_of(own.prefix, number, deck, suppliers)
  prove is_in_reach(customer, suppliers, choices, today, number, day)
    == not choices.skipped.has(own.prefix)
  ranges.priced_alike(revised, listed, own.prefix, number, own.example, day)
  ranges.quoted_alike(deck, suppliers, own.prefix, number, own.example, day)
  same_mended_price(deck, suppliers, choices.markup_for(own.prefix), number, day, own.example, day)
}

// The prices that are right for a range's example are right for all its numbers.
proof fn example_is_enough(
  step: Step,
  deck: Deck,
  suppliers: [Supplier],
  choices: Choices,
  example: Digits,
) {
  spec (prefix, day) = (step.line.prefix, step.line.from)
  spec markup = choices.markup_for(prefix)

  require ranges.is_range_of(prefix, example, deck, suppliers)
  require step.shows(deck, suppliers, markup, example)

  claim shows_its_range(step, deck, suppliers, choices)

  prove every number: Digits {
    if ranges.is_range_of(prefix, number, deck, suppliers) {
      step.shows(deck, suppliers, markup, number)
    }
  } by {
    ranges.quoted_alike(deck, suppliers, prefix, number, example, day)
  }
}
