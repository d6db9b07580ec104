// Why one example can stand for a whole range.
part of ranges

// A deck gives all the numbers in a range the same rate.
pub proof fn priced_alike(
  deck: Deck,
  listed: Set<Digits>,
  prefix: Digits,
  number: Digits,
  other: Digits,
  day: Date,
) {
  require every own, _ in deck.listings { listed.has(own) }
  require belongs_to(number, prefix, listed) and belongs_to(other, prefix, listed)
  claim deck.rate(number, day) == deck.rate(other, day)

  // Both numbers match just those of the deck's prefixes that their range starts with.
  same_rate(deck, number, day, other, day)
}

// So do the customer's deck and all the suppliers', once they're laid over each other.
pub proof fn quoted_alike(
  deck: Deck,
  suppliers: [Supplier],
  prefix: Digits,
  number: Digits,
  other: Digits,
  day: Date,
) {
  require is_range_of(prefix, number, deck, suppliers)
  require is_range_of(prefix, other, deck, suppliers)
  claim deck.rate(number, day) == deck.rate(other, day)
  claim every supplier in suppliers {
    supplier.deck.rate(number, day) == supplier.deck.rate(other, day)
  } by {
    same_rate(supplier.deck, number, day, other, day)
  }

  same_rate(deck, number, day, other, day)
}

// A number that starts with any listed prefix belongs to one of them.
pub proof fn has_a_range(number: Digits, start: Digits, listed: Set<Digits>) {
  require listed.has(start) and number.starts_with(start)
  claim any prefix in listed { belongs_to(number, prefix, listed) }
  decreases number.size - start.size

  prove every longer in listed {
    if number.starts_with(longer) and longer.size > start.size {
      any prefix in listed { belongs_to(number, prefix, listed) }
    }
  } by {
    has_a_range(number, longer, listed)
  }
}
