// Why checking one example in each touched range misses no change of rate.
part of shifts

// The list has a shift in this range for each day on which its example's rate is changed.
spec fn covers(
  found: [Shift],
  range: Range,
  deck: Deck,
  covered: Covered,
  revised: Deck,
  since: Date,
) -> Bool {
  every day: Date {
    if day >= since
        and revised.longest_match(range.example, day) != deck.longest_match(range.example, day) {
      any shift in found {
        shift.range == range and describes(shift, deck, covered, revised, range.example, day)
      }
    }
  }
}

// A number's rate only changes if an edit to one of its prefixes has begun. The number is then in a
// touched range, whose example is priced as it is in both decks.
proof fn is_shown(
  found: [Shift],
  all_ranges: [Range],
  listed: Set<Digits>,
  changes: [Edit],
  deck: Deck,
  covered: Covered,
  revised: Deck,
  since: Date,
  number: FullNumber,
  day: Date,
) {
  spec scopes = changes.map(change => change.prefix())

  require every prefix, _ in deck.listings { listed.has(prefix) }
  require every prefix, _ in covered.by_prefix { listed.has(prefix) }
  require every prefix, _ in revised.listings { listed.has(prefix) or scopes.has(prefix) }
  require every change in changes { since <= change.from() }
  require every prefix: Text {
    if leaves_alone(changes, prefix, day) {
      revised.charge_of(prefix, day) == deck.charge_of(prefix, day)
    }
  }

  require if any scope in scopes { number.starts_with(scope) } {
    any range in all_ranges { ranges.stands_for(range, number, scopes, listed) }
  }

  require every range in all_ranges { covers(found, range, deck, covered, revised, since) }
  require revised.longest_match(number, day) != deck.longest_match(number, day)

  claim any shift in found { describes(shift, deck, covered, revised, number, day) }

  // Some edit that has begun is to one of the number's prefixes, so the number is in a scope.
  prove any change in changes { number.starts_with(change.prefix()) and change.from() <= day }
  range = all_ranges.first_where(it => ranges.stands_for(it, number, scopes, listed)) else return
  same_rate(deck, number, day, range.example, day)
  same_rate(revised, number, day, range.example, day)
  last_prices.same_history_as(covered, number, range.example)
  last_prices.same_last_price(deck, covered.history_of(number), number, range.example, day)
}
