// Why following one prefix in each range gives every number its own covered prices.
part of reopening

// Leaving out a range changes nothing, since its numbers then go by the one around it.
proof fn same_prices(all: Covered, fewer: Covered, number: Digits) {
  require is_compacted(fewer, all)
  claim fewer.prices_of(number).changes == all.prices_of(number).changes
  decreases number.size

  if number.size > 1 { same_prices(all, fewer, number[..number.size - 1]) }

  // Each of the two gives the number's own entry, or else what it gives the next shorter prefix.
  own_or_around(all, number)
  own_or_around(fewer, number)
}

spec fn is_compacted(fewer: Covered, all: Covered) -> Bool {
  (every prefix, covered in fewer.by_prefix { identical(all.by_prefix.get(prefix), some(covered)) })
    and every prefix, covered in all.by_prefix {
      fewer.by_prefix.has(prefix) or covered.changes == all.prices_around(prefix).changes
    }
}

proof fn own_or_around(covered: Covered, number: Digits) {
  claim covered.prices_of(number).changes
    == (covered.by_prefix.get(number) else covered.prices_around(number)).changes
}

// A number that an edit touches matches just what the longest of the touched prefixes does.
proof fn follows_its_range(
  all: Covered,
  earlier: Covered,
  deck: Deck,
  revised: Deck,
  save: Save,
  touched: Set<Digits>,
  number: Digits,
) {
  require is_within(touched, earlier, deck, revised, save)
  require every prefix in touched {
    all.by_prefix.get(prefix) is some(kept)
      and follows(kept, earlier.prices_of(prefix), deck, revised, prefix, save)
  }

  require every prefix: Digits {
    touched.has(prefix) or identical(all.by_prefix.get(prefix), earlier.by_prefix.get(prefix))
  }

  claim follows(all.prices_of(number), earlier.prices_of(number), deck, revised, number, save)

  start = touched.keys().first_where(it => number.starts_with(it)) else {
    prove all.prices_of(number).changes == earlier.prices_of(number).changes
    prove revised.longest_match(number, save.today) == deck.longest_match(number, save.today)
    return
  }

  ranges.has_a_range(number, start, touched)
  own = touched.keys().first_where(it => ranges.belongs_to(number, it, touched)) else return
  prove all.is_longest(own, number)
  same_prices_as(earlier, number, own)
  prove every day: Date { deck.price(number, day) == deck.price(own, day) } by {
    same_rate(deck, number, day, own, day)
  }

  same_rate(revised, number, save.today, own, save.today)
  same_last_price(revised, all.prices_of(number), number, own, save.today)
}

// The set has each edited prefix, and every narrower one that could tell two numbers apart.
spec fn is_within(
  touched: Set<Digits>,
  covered: Covered,
  deck: Deck,
  revised: Deck,
  save: Save,
) -> Bool {
  (every prefix: Text {
    (any start in touched { start == prefix })
      or revised.charge_of(prefix, save.today) == deck.charge_of(prefix, save.today)
  })
    and every prefix: Digits, start: Digits {
      if touched.has(start)
          and prefix.starts_with(start)
          and (covered.by_prefix.has(prefix)
            or deck.listings.has(prefix)
            or revised.listings.has(prefix)) {
        touched.has(prefix)
      }
    }
}

pub proof fn same_prices_as(covered: Covered, number: Digits, other: Digits) {
  require every prefix, _ in covered.by_prefix {
    number.starts_with(prefix) == other.starts_with(prefix)
  }

  claim covered.prices_of(number).changes == covered.prices_of(other).changes
}

// Two numbers that match the same prefixes have had the same prices all along.
pub proof fn same_last_price(
  deck: Deck,
  covered: History,
  number: Digits,
  other: Digits,
  day: Date,
) {
  require every prefix, _ in deck.listings {
    number.starts_with(prefix) == other.starts_with(prefix)
  }

  claim last_price(deck, covered, number, day) == last_price(deck, covered, other, day)

  prove every on: Date { deck.price(number, on) == deck.price(other, on) } by {
    same_rate(deck, number, on, other, on)
  }

  prove deck.last_price(number, day) == deck.last_price(other, day)
}

// A number's last price only changes when its rate does, or a covered price begins.
pub proof fn keeps_last_price(deck: Deck, covered: History, number: Digits, from: Date, day: Date) {
  require from <= day and covered.change_on(day) == covered.change_on(from)
  require every on: Date {
    if from <= on <= day {
      deck.longest_match(number, on) == deck.longest_match(number, from)
    }
  }

  claim last_price(deck, covered, number, day) == last_price(deck, covered, number, from)
}
