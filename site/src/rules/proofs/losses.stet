// Why checking one example in each range misses no loss.
part of losses

// The list has a loss in this range for each day on which its example loses money.
spec fn covers(
  found: [Loss],
  deck: Deck,
  suppliers: [Supplier],
  range: Range,
  since: Date,
) -> Bool {
  every day: Date {
    if day >= since and loses_money(deck, suppliers, range.example, day) {
      any loss in found { loss.range == range and loss.span.has(day) }
    }
  }
}

pub spec fn are_copies(found: [Loss], range: Range, shortfalls: [Shortfall]) -> Bool {
  found.size == shortfalls.size and every at, loss in found {
    it = shortfalls[at]
    loss.range == range and loss.span == it.span and loss.sell == it.sell and loss.route == it.route
  }
}

// A range's prefix is one of its numbers, so its example has that prefix's shortfalls.
proof fn is_like_its_prefix(
  found: [Loss],
  shortfalls: [Shortfall],
  deck: Deck,
  suppliers: [Supplier],
  range: Range,
  since: Date,
) {
  require ranges.is_range_of(range.prefix, range.example, deck, suppliers)
  require costs.are_shortfalls(shortfalls, deck, suppliers, range.prefix, since)
  require are_copies(found, range, shortfalls)
  claim every loss in found {
    loss.range == range and since <= loss.span.from and has_evidence(loss, deck, suppliers)
  }

  claim covers(found, deck, suppliers, range, since) and is_in_order(found)

  // Both numbers are in the range, so every list prices them alike.
  prove every day: Date {
    deck.rate(range.example, day) == deck.rate(range.prefix, day) and every supplier in suppliers {
      supplier.deck.rate(range.example, day) == supplier.deck.rate(range.prefix, day)
    }
  } by {
    ranges.quoted_alike(deck, suppliers, range.prefix, range.example, range.prefix, day)
  }

  prove costs.are_shortfalls(shortfalls, deck, suppliers, range.example, since)
}

// What's true of a loss's example is true of every number in its range.
proof fn stands_for(loss: Loss, deck: Deck, suppliers: [Supplier], number: Digits, day: Date) {
  require has_evidence(loss, deck, suppliers)
  require ranges.is_range_of(loss.range.prefix, loss.range.example, deck, suppliers)
  require includes(loss, deck, suppliers, number, day)
  claim shows(loss, deck, suppliers, number, day)

  ranges.quoted_alike(deck, suppliers, loss.range.prefix, number, loss.range.example, day)
}

// A losing number is in some range, whose example is priced as it is, and so was reported.
proof fn is_reported(
  found: [Loss],
  deck: Deck,
  suppliers: [Supplier],
  listed: Set<Digits>,
  losing: Set<Digits>,
  all_ranges: [Range],
  since: Date,
  number: FullNumber,
  day: Date,
) {
  require ranges.lists_all(listed, deck, suppliers)
    and ranges.has_ranges(all_ranges, losing, listed)
  require every prefix in listed {
    if loses_money(deck, suppliers, prefix, day) { losing.has(prefix) }
  }

  require every range in all_ranges { ranges.is_listed(range.prefix, deck, suppliers) }
  require every range in all_ranges { covers(found, deck, suppliers, range, since) }
  require every loss in found { has_evidence(loss, deck, suppliers) }
  require day >= since and loses_money(deck, suppliers, number, day)
  claim any loss in found {
    includes(loss, deck, suppliers, number, day) and shows(loss, deck, suppliers, number, day)
  }

  sell = deck.rate(number, day) else return
  ranges.has_a_range(number, sell.prefix, listed)

  // The range's own prefix loses money as the number does, so the range was looked at.
  own = listed.keys().first_where(it => ranges.belongs_to(number, it, listed)) else return
  ranges.priced_alike(deck, listed, own, number, own, day)
  prove every supplier in suppliers {
    supplier.deck.rate(number, day) == supplier.deck.rate(own, day)
  } by {
    ranges.priced_alike(supplier.deck, listed, own, number, own, day)
  }

  range = all_ranges.first_where(it => ranges.belongs_to(number, it.prefix, listed)) else return
  ranges.priced_alike(deck, listed, range.prefix, number, range.example, day)
  prove every supplier in suppliers {
    supplier.deck.rate(number, day) == supplier.deck.rate(range.example, day)
  } by {
    ranges.priced_alike(supplier.deck, listed, range.prefix, number, range.example, day)
  }

  // So the example loses money too, and `covers` applies to it.
  prove loses_money(deck, suppliers, range.example, day)

  // The loss that was found for the example shows this number's prices too.
  reported = found.first_where(loss => loss.range == range and loss.span.has(day)) else return
  prove shows(reported, deck, suppliers, range.example, day)
  prove shows(reported, deck, suppliers, number, day)
  ranges.is_own_range(range.prefix, number, deck, suppliers, listed)
  prove includes(reported, deck, suppliers, number, day)
}
