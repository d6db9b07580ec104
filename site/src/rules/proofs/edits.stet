// Why checking one example in each touched range misses no change of rate.
part of edits

// The list has a shift in this range for each day on which its example's rate is changed.
spec fn covers(
  found: [Shift],
  range: Range,
  deck: Deck,
  covered: Covered,
  revised: Deck,
  since: Date,
) -> Bool {
  every day: Date {
    if day >= since
        and revised.longest_match(range.example, day) != deck.longest_match(range.example, day) {
      any shift in found {
        shift.range == range and describes(shift, deck, covered, revised, range.example, day)
      }
    }
  }
}

// A number's rate only changes if an edit to one of its prefixes has begun. The number is then in a
// touched range, whose example is priced as it is in both decks.
proof fn is_shown(
  found: [Shift],
  all_ranges: [Range],
  listed: Set<Digits>,
  edits: [Edit],
  deck: Deck,
  covered: Covered,
  revised: Deck,
  since: Date,
  number: FullNumber,
  day: Date,
) {
  spec scopes = edits.map(change => change.prefix())

  require every prefix, _ in deck.listings { listed.has(prefix) }
  require every prefix, _ in covered.by_prefix { listed.has(prefix) }
  require every prefix, _ in revised.listings { listed.has(prefix) or scopes.has(prefix) }
  require every change in edits { since <= change.from() }
  require every prefix: Text {
    if leaves_alone(edits, prefix, day) {
      revised.charge_of(prefix, day) == deck.charge_of(prefix, day)
    }
  }

  require if any scope in scopes { number.starts_with(scope) } {
    any range in all_ranges { ranges.stands_for(range, number, scopes, listed) }
  }

  require every range in all_ranges { covers(found, range, deck, covered, revised, since) }
  require revised.longest_match(number, day) != deck.longest_match(number, day)

  claim any shift in found { describes(shift, deck, covered, revised, number, day) }

  // Some edit that has begun is to one of the number's prefixes, so the number is in a scope.
  prove any change in edits { number.starts_with(change.prefix()) and change.from() <= day }
  range = all_ranges.first_where(it => ranges.stands_for(it, number, scopes, listed)) else return
  same_rate(deck, number, day, range.example, day)
  same_rate(revised, number, day, range.example, day)
  same_last_price(deck, covered, number, range.example, day)
}

// Two numbers that match the same prefixes have had the same prices all along.
proof fn same_last_price(deck: Deck, covered: Covered, number: Digits, other: Digits, day: Date) {
  require every prefix, _ in deck.listings {
    number.starts_with(prefix) == other.starts_with(prefix)
  }

  require every prefix, _ in covered.by_prefix {
    number.starts_with(prefix) == other.starts_with(prefix)
  }

  claim covered.last_price(deck, number, day) == covered.last_price(deck, other, day)

  prove every on: Date { deck.price(number, on) == deck.price(other, on) } by {
    same_rate(deck, number, on, other, on)
  }

  prove covered.prices_of(number).changes == covered.prices_of(other).changes
  prove covered.prices_of(number).change_on(day) == covered.prices_of(other).change_on(day)
  prove deck.last_price(number, day) == deck.last_price(other, day)
}

// A number's last price only changes when its rate does, or a covered price begins.
proof fn keeps_last_price(deck: Deck, covered: History, number: Digits, from: Date, day: Date) {
  require from <= day and covered.change_on(day) == covered.change_on(from)
  require every on: Date {
    if from <= on <= day {
      deck.longest_match(number, on) == deck.longest_match(number, from)
    }
  }

  claim reopening.last_price(deck, covered, number, day)
    == reopening.last_price(deck, covered, number, from)
}
