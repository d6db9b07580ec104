// Why following one prefix in each range gives every number its own covered prices.
part of last_prices

// Leaving out a range changes nothing, since its numbers then go by the one around it.
proof fn same_history(all: Covered, fewer: Covered, number: Digits) {
  require is_compacted(fewer, all)
  claim fewer.history_of(number).changes == all.history_of(number).changes
  decreases number.size

  if number.size > 1 { same_history(all, fewer, number[..number.size - 1]) }

  // Each of the two gives the number's own entry, or else what it gives the next shorter prefix.
  own_or_around(all, number)
  own_or_around(fewer, number)
}

spec fn is_compacted(fewer: Covered, all: Covered) -> Bool {
  (every prefix, own in fewer.by_prefix { identical(all.by_prefix.get(prefix), some(own)) })
    and every prefix, own in all.by_prefix {
      fewer.by_prefix.has(prefix) or own.changes == all.history_around(prefix).changes
    }
}

proof fn own_or_around(covered: Covered, number: Digits) {
  claim covered.history_of(number).changes
    == (covered.by_prefix.get(number) else covered.history_around(number)).changes
}

// A number that starts with no touched prefix finds the same entry as it did.
proof fn is_untouched(all: Covered, earlier: Covered, touched: Set<Digits>, number: Digits) {
  require every prefix in touched { not number.starts_with(prefix) }
  require every prefix: Digits {
    touched.has(prefix) or identical(all.by_prefix.get(prefix), earlier.by_prefix.get(prefix))
  }

  claim all.history_of(number).changes == earlier.history_of(number).changes
}

// A number that an edit touches matches just what the longest of the touched prefixes does.
proof fn follows_its_range(
  all: Covered,
  earlier: Covered,
  deck: Deck,
  revised: Deck,
  save: Save,
  touched: Set<Digits>,
  number: Digits,
) {
  require is_within(touched, earlier, deck, revised, save)
  require every prefix in touched {
    all.by_prefix.get(prefix) is some(kept)
      and follows(kept, earlier.history_of(prefix), deck, revised, prefix, save)
  }

  require every prefix: Digits {
    touched.has(prefix) or identical(all.by_prefix.get(prefix), earlier.by_prefix.get(prefix))
  }

  claim follows(all.history_of(number), earlier.history_of(number), deck, revised, number, save)

  start = touched.keys().first_where(it => number.starts_with(it)) else {
    is_untouched(all, earlier, touched, number)
    prove revised.longest_match(number, save.today) == deck.longest_match(number, save.today)
    return
  }

  ranges.has_a_range(number, start, touched)
  own = touched.keys().first_where(it => ranges.belongs_to(number, it, touched)) else return
  prove all.is_longest(own, number)
  same_history_as(earlier, number, own)
  prove every day: Date { deck.price(number, day) == deck.price(own, day) } by {
    same_rate(deck, number, day, own, day)
  }

  same_rate(revised, number, save.today, own, save.today)
  same_last_price(revised, all.history_of(number), number, own, save.today)
}

// The set has each edited prefix, and every narrower one that could tell two numbers apart.
spec fn is_within(
  touched: Set<Digits>,
  covered: Covered,
  deck: Deck,
  revised: Deck,
  save: Save,
) -> Bool {
  (every prefix: Text {
    (any start in touched { start == prefix })
      or revised.charge_of(prefix, save.today) == deck.charge_of(prefix, save.today)
  })
    and every prefix: Digits, start: Digits {
      if touched.has(start)
          and prefix.starts_with(start)
          and (covered.by_prefix.has(prefix)
            or deck.listings.has(prefix)
            or revised.listings.has(prefix)) {
        touched.has(prefix)
      }
    }
}

pub proof fn same_history_as(covered: Covered, number: Digits, other: Digits) {
  require every prefix, _ in covered.by_prefix {
    number.starts_with(prefix) == other.starts_with(prefix)
  }

  claim covered.history_of(number).changes == covered.history_of(other).changes
}

// Two numbers that match the same prefixes have had the same prices all along.
pub proof fn same_last_price(
  deck: Deck,
  covered_history: History,
  number: Digits,
  other: Digits,
  day: Date,
) {
  require every prefix, _ in deck.listings {
    number.starts_with(prefix) == other.starts_with(prefix)
  }

  claim last_price(deck, covered_history, number, day)
    == last_price(deck, covered_history, other, day)

  prove every on: Date { deck.price(number, on) == deck.price(other, on) } by {
    same_rate(deck, number, on, other, on)
  }

  prove deck.last_listed_price(number, day) == deck.last_listed_price(other, day)
}

// A number's last price only changes when its rate does, or a covered price begins.
pub proof fn keeps_last_price(
  deck: Deck,
  covered_history: History,
  number: Digits,
  from: Date,
  day: Date,
) {
  require from <= day and covered_history.change_on(day) == covered_history.change_on(from)
  require every on: Date {
    if from <= on <= day {
      deck.longest_match(number, on) == deck.longest_match(number, from)
    }
  }

  claim last_price(deck, covered_history, number, day)
    == last_price(deck, covered_history, number, from)
}
