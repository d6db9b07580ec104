// Why repricing one example in each range, broadest first, gives every call its price.
part of proposals

// The call is blocked if it's to be, and otherwise has the price that's due, or the block it had.
spec fn is_as_due(
  after: Deck,
  customer: Customer,
  suppliers: [Supplier],
  options: Options,
  today: Date,
  number: Digits,
  day: Date,
) -> Bool {
  if is_to_block(customer, suppliers, options, today, number, day) {
    after.blocks(number, day)
  } else {
    after.price(number, day) == due_price(customer, suppliers, options, today, number, day)
      and after.blocks(number, day) == customer.deck.blocks(number, day)
  }
}

// The range's example has its mended charge on each day from `lines_from` until `end`.
spec fn is_mended(
  revised: Deck,
  deck: Deck,
  suppliers: [Supplier],
  markup: Markup?,
  range: Range,
  lines_from: Date,
  increases_from: Date,
  end: Date?,
) -> Bool {
  every day: Date {
    if lines_from <= day and is_before(day, end) {
      revised.charge(range.example, day)
        == mended_charge(deck, suppliers, markup, increases_from, range.example, day)
    }
  }
}

spec fn are_mended(
  done: [Range],
  revised: Deck,
  deck: Deck,
  suppliers: [Supplier],
  options: Options,
  lines_from: Date,
  increases_from: Date,
) -> Bool {
  every range in done {
    is_mended(
      revised,
      deck,
      suppliers,
      options.markup_for(range.prefix),
      range,
      lines_from,
      increases_from,
      none,
    )
  }
}

// A draft has no prefix that isn't listed, and is the deck itself until `lines_from`.
spec fn is_draft(revised: Deck, deck: Deck, suppliers: [Supplier], lines_from: Date) -> Bool {
  (every prefix, _ in revised.listings { ranges.is_listed(prefix, deck, suppliers) })
    and keeps_dates(revised, deck)
    and agrees_before(lines_from, revised, deck)
}

// The draft has an entry on each day that the deck has, so its next change is never the later.
spec fn keeps_dates(revised: Deck, deck: Deck) -> Bool {
  every prefix: Text, day: Date {
    if deck.entry_of(prefix, day) is some(entry) {
      revised.entry_of(prefix, day) is some(kept) and kept.from >= entry.from
    }
  }
}

spec fn agrees_before(end: Date, revised: Deck, deck: Deck) -> Bool {
  every prefix: Text, day: Date {
    if day < end { revised.entry_of(prefix, day) == deck.entry_of(prefix, day) }
  }
}

spec fn differs_only_at(own: Digits, revised: Deck, before: Deck) -> Bool {
  every prefix: Text, day: Date {
    if prefix != own {
      revised.entry_of(prefix, day) == before.entry_of(prefix, day)
    }
  }
}

// The draft prices or blocks no prefix that the deck has no match for. So where a range should have
// neither, deleting its own is enough.
spec fn covers_no_more(revised: Deck, deck: Deck) -> Bool {
  every prefix: Digits, day: Date {
    if revised.charge_of(prefix, day) is not none { deck.longest_match(prefix, day) is not none }
  }
}

proof fn same_entries(deck: Deck, other: Deck, number: Digits, day: Date) {
  require every prefix: Text {
    if number.starts_with(prefix) { deck.entry_of(prefix, day) == other.entry_of(prefix, day) }
  }

  claim deck.longest_match(number, day) == other.longest_match(number, day)
  claim deck.rate(number, day) == other.rate(number, day)
}

proof fn same_mended_charge(
  deck: Deck,
  suppliers: [Supplier],
  markup: Markup?,
  increases_from: Date,
  number: Digits,
  day: Date,
  other: Digits,
  other_day: Date,
) {
  require deck.longest_match(number, day) == deck.longest_match(other, other_day)
  require (day < increases_from) == (other_day < increases_from)
  require every supplier in suppliers {
    supplier.deck.rate(number, day) == supplier.deck.rate(other, other_day)
  }

  claim mended_charge(deck, suppliers, markup, increases_from, number, day)
    == mended_charge(deck, suppliers, markup, increases_from, other, other_day)
}

proof fn adds_both(deck: Deck, first: [Step], middle: Deck, second: [Step], revised: Deck) {
  require middle.adds(lines_of(first), deck) and revised.adds(lines_of(second), middle)
  claim revised.adds(lines_of(first + second), deck)

  prove lines_of(first + second) == lines_of(first) + lines_of(second)
}

proof fn stays_a_draft(
  before: Deck,
  revised: Deck,
  deck: Deck,
  suppliers: [Supplier],
  line: Line,
  lines_from: Date,
) {
  require is_draft(before, deck, suppliers, lines_from) and revised.adds([line], before)
  require line.from >= lines_from
    and every prefix, _ in revised.listings { ranges.is_listed(prefix, deck, suppliers) }
  claim is_draft(revised, deck, suppliers, lines_from)
  claim differs_only_at(line.prefix, revised, before)
  claim agrees_before(line.from, revised, before)
}

// The range's own prefix gives its example what's wanted, or leaves that to a broader one.
proof fn gives_wanted(
  earlier: Deck,
  before: Deck,
  revised: Deck,
  deck: Deck,
  suppliers: [Supplier],
  range: Range,
  day: Date,
  wanted: Charge?,
) {
  spec own = revised.charge_of(range.prefix, day)

  require covers_no_more(earlier, deck)
  require differs_only_at(range.prefix, before, earlier)
    and differs_only_at(range.prefix, revised, before)
  require ranges.is_range_of(range.prefix, range.example, deck, suppliers)
  require every prefix, _ in revised.listings { ranges.is_listed(prefix, deck, suppliers) }
  require own == wanted or (own is none and before.fallback(range.prefix, day)?.charge == wanted)
  require if wanted is none { deck.longest_match(range.example, day) is none }

  claim revised.charge(range.example, day) == wanted

  if own is none {
    prove revised.longest_match(range.example, day) == before.fallback(range.prefix, day)

    // If a broader prefix takes over then the deck matches this call too, so something is wanted.
    if before.fallback(range.prefix, day) is some(broader) {
      prove deck.longest_match(broader.prefix, day) is not none
    }
  }
}

// A charge that's right on one day stays right until the draft or a supplier next changes, or the
// increases start.
proof fn is_mended_until(
  before: Deck,
  revised: Deck,
  deck: Deck,
  suppliers: [Supplier],
  markup: Markup?,
  range: Range,
  lines_from: Date,
  increases_from: Date,
  day: Date,
  next: Date?,
) {
  spec change = earliest(
    revised.next_change(range.example, day),
    routing.next_change(suppliers, range.example, day),
  )

  require is_mended(before, deck, suppliers, markup, range, lines_from, increases_from, day)
  require agrees_before(day, revised, before) and keeps_dates(revised, deck)
  require revised.charge(range.example, day)
    == mended_charge(deck, suppliers, markup, increases_from, range.example, day)
  require next == if day < increases_from { earliest(change, increases_from) } else { change }

  claim is_mended(revised, deck, suppliers, markup, range, lines_from, increases_from, next)

  prove every earlier: Date {
    if earlier < day {
      revised.charge(range.example, earlier) == before.charge(range.example, earlier)
    }
  } by {
    same_entries(revised, before, range.example, earlier)
  }

  prove every later: Date {
    if day <= later and is_before(later, next) {
      mended_charge(deck, suppliers, markup, increases_from, range.example, later)
        == mended_charge(deck, suppliers, markup, increases_from, range.example, day)
    }
  } by {
    has_no_change(revised, deck, range.example, day, later)
    same_mended_charge(
      deck, suppliers, markup, increases_from, range.example, later, range.example, day,
    )
  }
}

// The deck doesn't change before the draft does, so `reprice` needn't look at its dates.
proof fn has_no_change(revised: Deck, deck: Deck, number: Digits, day: Date, later: Date) {
  require keeps_dates(revised, deck)
  require day <= later and is_before(later, revised.next_change(number, day))
  claim deck.longest_match(number, later) == deck.longest_match(number, day)

  prove every prefix, _ in deck.listings {
    if number.starts_with(prefix) { deck.entry_of(prefix, later) == deck.entry_of(prefix, day) }
  }

  same_rate(deck, number, later, number, day)
}

proof fn still_covers_no_more(
  before: Deck,
  revised: Deck,
  deck: Deck,
  suppliers: [Supplier],
  markup: Markup?,
  range: Range,
  lines_from: Date,
  increases_from: Date,
) {
  require covers_no_more(before, deck) and differs_only_at(range.prefix, revised, before)
  require is_draft(revised, deck, suppliers, lines_from)
  require ranges.is_range_of(range.prefix, range.example, deck, suppliers)
  require is_mended(revised, deck, suppliers, markup, range, lines_from, increases_from, none)
  claim covers_no_more(revised, deck)

  prove every day: Date {
    if revised.charge_of(range.prefix, day) is not none {
      deck.longest_match(range.prefix, day) is not none
    }
  } by {
    prove revised.charge(range.example, day) is not none
    prove deck.longest_match(range.example, day) is not none
    same_rate(deck, range.prefix, day, range.example, day)
  }
}

// A range that comes later in dialing order is never one of an earlier example's prefixes.
proof fn stay_mended(
  done: [Range],
  range: Range,
  before: Deck,
  revised: Deck,
  deck: Deck,
  suppliers: [Supplier],
  options: Options,
  lines_from: Date,
  increases_from: Date,
) {
  require are_mended(done, before, deck, suppliers, options, lines_from, increases_from)
  require differs_only_at(range.prefix, revised, before)
  require ranges.is_listed(range.prefix, deck, suppliers)
  require every earlier in done {
    earlier.prefix < range.prefix
      and ranges.is_range_of(earlier.prefix, earlier.example, deck, suppliers)
  }

  claim are_mended(done, revised, deck, suppliers, options, lines_from, increases_from)

  prove every earlier in done {
    every day: Date {
      revised.charge(earlier.example, day) == before.charge(earlier.example, day)
    }
  } by {
    prove not earlier.prefix.starts_with(range.prefix)
    same_entries(revised, before, earlier.example, day)
  }
}

// Every number is priced as its range's example is, in the draft as in all the decks.
proof fn is_priced(
  revised: Deck,
  customer: Customer,
  suppliers: [Supplier],
  options: Options,
  today: Date,
  lines_from: Date,
  increases_from: Date,
  listed: Set<Digits>,
  all_ranges: [Range],
  number: FullNumber,
  day: Date,
) {
  spec deck = customer.deck

  require lines_from == first_line_day(customer, options, today)
    and increases_from == first_increase_day(customer, options, today)
  require ranges.lists_all(listed, deck, suppliers) and ranges.is_split(all_ranges, listed)
  require every prefix in listed { ranges.is_listed(prefix, deck, suppliers) }
  require every range in all_ranges { listed.has(range.prefix) }
  require is_draft(revised, deck, suppliers, lines_from)
  require are_mended(all_ranges, revised, deck, suppliers, options, lines_from, increases_from)

  claim is_as_due(revised, customer, suppliers, options, today, number, day)

  if day < lines_from {
    same_entries(revised, deck, number, day)
    return
  }

  either = if revised.longest_match(number, day) is none {
    deck.longest_match(number, day)
  } else {
    revised.longest_match(number, day)
  }

  found = either else return
  ranges.has_a_range(number, found.prefix, listed)
  own = all_ranges.first_where(it => ranges.belongs_to(number, it.prefix, listed)) else return
  prove ranges.is_range_of(own.prefix, number, deck, suppliers)
  prove is_left_out(deck, suppliers, options, number) == options.skipped.has(own.prefix)
  ranges.priced_alike(revised, listed, own.prefix, number, own.example, day)
  ranges.quoted_alike(deck, suppliers, own.prefix, number, own.example, day)
  same_mended_charge(
    deck,
    suppliers,
    options.markup_for(own.prefix),
    increases_from,
    number,
    day,
    own.example,
    day,
  )
}

// The prices that are right for a range's example are right for all its numbers.
proof fn example_is_enough(
  step: Step,
  deck: Deck,
  suppliers: [Supplier],
  options: Options,
  increases_from: Date,
  example: Digits,
) {
  spec (prefix, day) = (step.line.prefix, step.line.from)
  spec markup = options.markup_for(prefix)

  require ranges.is_range_of(prefix, example, deck, suppliers)
  require step.shows(deck, suppliers, markup, increases_from, example)

  claim shows_its_range(step, deck, suppliers, options, increases_from)

  prove every number: Digits {
    if ranges.is_range_of(prefix, number, deck, suppliers) {
      step.shows(deck, suppliers, markup, increases_from, number)
    }
  } by {
    ranges.quoted_alike(deck, suppliers, prefix, number, example, day)
  }
}
