// Why one example can stand for a whole range.
part of ranges

// A deck gives all the numbers in a range the same rate.
pub proof fn priced_alike(
  deck: Deck,
  listed: Set<Digits>,
  prefix: Digits,
  number: Digits,
  other: Digits,
  day: Date,
) {
  require every own, _ in deck.listings { listed.has(own) }
  require belongs_to(number, prefix, listed) and belongs_to(other, prefix, listed)
  claim deck.longest_match(number, day) == deck.longest_match(other, day)
  claim deck.rate(number, day) == deck.rate(other, day)

  // Both numbers match just those of the deck's prefixes that their range starts with.
  same_rate(deck, number, day, other, day)
}

// So do the customer's deck and all the suppliers', once they're laid over each other.
pub proof fn quoted_alike(
  deck: Deck,
  suppliers: [Supplier],
  prefix: Digits,
  number: Digits,
  other: Digits,
  day: Date,
) {
  require is_range_of(prefix, number, deck, suppliers)
  require is_range_of(prefix, other, deck, suppliers)
  claim deck.longest_match(number, day) == deck.longest_match(other, day)
  claim deck.rate(number, day) == deck.rate(other, day)
  claim every supplier in suppliers {
    supplier.deck.rate(number, day) == supplier.deck.rate(other, day)
  } by {
    same_rate(supplier.deck, number, day, other, day)
  }
}

// Among all the decks' prefixes, the one that a number belongs to is its range.
pub proof fn is_own_range(
  prefix: Digits,
  number: Digits,
  deck: Deck,
  suppliers: [Supplier],
  listed: Set<Digits>,
) {
  require lists_all(listed, deck, suppliers) and is_listed(prefix, deck, suppliers)
  require belongs_to(number, prefix, listed)
  claim is_range_of(prefix, number, deck, suppliers)
}

// A number that starts with any listed prefix belongs to one of them.
pub proof fn has_a_range(number: Digits, start: Digits, listed: Set<Digits>) {
  require listed.has(start) and number.starts_with(start)
  claim any prefix in listed { belongs_to(number, prefix, listed) }
  decreases number.size - start.size

  prove every longer in listed {
    if number.starts_with(longer) and longer.size > start.size {
      any prefix in listed { belongs_to(number, prefix, listed) }
    }
  } by {
    has_a_range(number, longer, listed)
  }
}

// A prefix that's outside the scopes is too broad to tell two numbers in one of them apart.
proof fn is_stood_for(
  number: FullNumber,
  found: [Range],
  scopes: [Digits],
  listed: Set<Digits>,
  inside: Set<Digits>,
) {
  require is_split(found, inside)
  require every scope in scopes { inside.has(scope) }
  require every prefix in listed {
    every scope in scopes {
      if prefix.starts_with(scope) { inside.has(prefix) }
    }
  }

  require any scope in scopes { number.starts_with(scope) }
  claim any range in found { stands_for(range, number, scopes, listed) }

  start = scopes.first_where(scope => number.starts_with(scope)) else return
  has_a_range(number, start, inside)
  own = found.first_where(range => belongs_to(number, range.prefix, inside)) else return
  prove stands_for(own, number, scopes, listed)
}
