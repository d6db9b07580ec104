// Why checking one example in each doubtful range misses no gap.
part of gaps

spec fn has_evidence(gap: Gap, deck: Deck, suppliers: [Supplier]) -> Bool {
  every day: Date {
    if gap.span.has(day) { has_no_route(deck, suppliers, gap.range.example, day) }
  }
}

// The list has a gap in this range for each day on which its example has no route.
spec fn covers(found: [Gap], deck: Deck, suppliers: [Supplier], range: Range, since: Date) -> Bool {
  every day: Date {
    if day >= since and has_no_route(deck, suppliers, range.example, day) {
      any gap in found { gap.range == range and gap.span.has(day) }
    }
  }
}

// What's true of a gap's example is true of every number in its range.
proof fn stands_for(gap: Gap, deck: Deck, suppliers: [Supplier]) {
  require has_evidence(gap, deck, suppliers)
  require ranges.is_range_of(gap.range.prefix, gap.range.example, deck, suppliers)
  claim is_true(gap, deck, suppliers)

  prove every number: Digits, day: Date {
    if includes(gap, deck, suppliers, number, day) { has_no_route(deck, suppliers, number, day) }
  } by {
    ranges.quoted_alike(deck, suppliers, gap.range.prefix, number, gap.range.example, day)
  }
}

// A number with no route is in some range, whose prefix and example have none either.
proof fn is_reported(
  found: [Gap],
  deck: Deck,
  suppliers: [Supplier],
  listed: Set<Digits>,
  doubtful: Set<Digits>,
  all_ranges: [Range],
  since: Date,
  number: FullNumber,
  day: Date,
) {
  require ranges.lists_all(listed, deck, suppliers)
    and ranges.has_ranges(all_ranges, doubtful, listed)
  require every prefix in listed { ranges.is_listed(prefix, deck, suppliers) }
  require every prefix in listed {
    if has_no_route(deck, suppliers, prefix, day) { doubtful.has(prefix) }
  }

  require every range in all_ranges { covers(found, deck, suppliers, range, since) }
  require day >= since and has_no_route(deck, suppliers, number, day)
  claim any gap in found { includes(gap, deck, suppliers, number, day) }

  sell = deck.rate(number, day) else return
  ranges.has_a_range(number, sell.prefix, listed)
  own = listed.keys().first_where(it => ranges.belongs_to(number, it, listed)) else return
  prove ranges.is_range_of(own, number, deck, suppliers)
  ranges.quoted_alike(deck, suppliers, own, number, own, day)

  range = all_ranges.first_where(it => it.prefix == own) else return
  ranges.quoted_alike(deck, suppliers, own, number, range.example, day)
  prove has_no_route(deck, suppliers, range.example, day)
}
