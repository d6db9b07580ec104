// Why checking one example in each doubtful range misses no call with no route.
part of unrouted

spec fn has_evidence(stretch: Unrouted, deck: Deck, suppliers: [Supplier]) -> Bool {
  every day: Date {
    if stretch.span.has(day) { has_no_route(deck, suppliers, stretch.range.example, day) }
  }
}

// The list has a stretch in this range for each day on which its example has no route.
spec fn covers(
  found: [Unrouted],
  deck: Deck,
  suppliers: [Supplier],
  range: Range,
  since: Date,
) -> Bool {
  every day: Date {
    if day >= since and has_no_route(deck, suppliers, range.example, day) {
      any stretch in found { stretch.range == range and stretch.span.has(day) }
    }
  }
}

// What's true of a stretch's example is true of every number in its range.
proof fn stands_for(stretch: Unrouted, deck: Deck, suppliers: [Supplier]) {
  require has_evidence(stretch, deck, suppliers)
  require ranges.is_range_of(stretch.range.prefix, stretch.range.example, deck, suppliers)
  claim is_true(stretch, deck, suppliers)

  prove every number: Digits, day: Date {
    if includes(stretch, deck, suppliers, number, day) {
      has_no_route(deck, suppliers, number, day)
    }
  } by {
    ranges.quoted_alike(deck, suppliers, stretch.range.prefix, number, stretch.range.example, day)
  }
}

// A number with no route is in some range, whose prefix and example have none either.
proof fn is_reported(
  found: [Unrouted],
  deck: Deck,
  suppliers: [Supplier],
  listed: Set<Digits>,
  doubtful: Set<Digits>,
  all_ranges: [Range],
  since: Date,
  number: FullNumber,
  day: Date,
) {
  require ranges.lists_all(listed, deck, suppliers)
    and ranges.has_ranges(all_ranges, doubtful, listed)
  require every prefix in listed { ranges.is_listed(prefix, deck, suppliers) }
  require every prefix in listed {
    if has_no_route(deck, suppliers, prefix, day) { doubtful.has(prefix) }
  }

  require every range in all_ranges { covers(found, deck, suppliers, range, since) }
  require day >= since and has_no_route(deck, suppliers, number, day)
  claim any stretch in found { includes(stretch, deck, suppliers, number, day) }

  sell = deck.rate(number, day) else return
  ranges.has_a_range(number, sell.prefix, listed)
  own = listed.keys().first_where(it => ranges.belongs_to(number, it, listed)) else return
  prove ranges.is_range_of(own, number, deck, suppliers)
  ranges.quoted_alike(deck, suppliers, own, number, own, day)

  range = all_ranges.first_where(it => it.prefix == own) else return
  ranges.quoted_alike(deck, suppliers, own, number, range.example, day)
  prove has_no_route(deck, suppliers, range.example, day)
}
