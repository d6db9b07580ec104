// Overlays several decks. Their prefixes together cut the numbers into ranges: a number belongs to
// the longest prefix that any of the decks lists. Every deck prices all of a range's numbers alike,
// on any day, so one example can stand for the whole range.
import time { Date }
import ./countries
import ./deck { Deck, same_rate }
import ./digits { Digits, FullNumber }
import ./routing { Supplier }

part proofs/ranges

pub data Range { key prefix: Digits, example: Digits } where example.starts_with(prefix)

// The number starts with this prefix, and with no longer one that's listed.
pub spec fn belongs_to(number: Digits, prefix: Digits, listed: Set<Digits>) -> Bool {
  number.starts_with(prefix) and every other in listed {
    if number.starts_with(other) { other.size <= prefix.size }
  }
}

// The set has every prefix that the deck or a supplier lists, for any day.
pub spec fn lists_all(listed: Set<Digits>, deck: Deck, suppliers: [Supplier]) -> Bool {
  (every prefix, _ in deck.listings { listed.has(prefix) }) and every supplier in suppliers {
    every prefix, _ in supplier.deck.listings { listed.has(prefix) }
  }
}

// The deck or a supplier lists this prefix, for some day.
pub spec fn is_listed(prefix: Digits, deck: Deck, suppliers: [Supplier]) -> Bool {
  deck.listings.has(prefix) or any supplier in suppliers { supplier.deck.listings.has(prefix) }
}

// This is the longest of the number's prefixes that the deck or a supplier lists.
pub spec fn is_range_of(prefix: Digits, number: Digits, deck: Deck, suppliers: [Supplier]) -> Bool {
  is_listed(prefix, deck, suppliers) and number.starts_with(prefix) and every other: Digits {
    if is_listed(other, deck, suppliers) and number.starts_with(other) { other.size <= prefix.size }
  }
}

pub fn listed_in(deck: Deck, suppliers: [Supplier]) -> Set<Digits> {
  claim lists_all(result, deck, suppliers)
  claim every prefix in result { is_listed(prefix, deck, suppliers) }

  var listed = Set<Digits>()
  add_prefixes(edit listed, deck)
  for supplier in suppliers { add_prefixes(edit listed, supplier.deck) }
  listed
}

fn add_prefixes(edit listed: Set<Digits>, deck: Deck) {
  claim every prefix in old listed { listed.has(prefix) }
  claim every prefix, _ in deck.listings { listed.has(prefix) }
  claim every prefix in listed { (old listed).has(prefix) or deck.listings.has(prefix) }

  for prefix, _ in deck.listings { listed.add(prefix) }
}

// Each example is in its own range, and no prefix that has a number of its own is left out.
pub spec fn is_split(ranges: [Range], listed: Set<Digits>) -> Bool {
  has_ranges(ranges, listed, listed)
}

// That's so of the `wanted` prefixes.
pub spec fn has_ranges(ranges: [Range], wanted: Set<Digits>, listed: Set<Digits>) -> Bool {
  (every range in ranges { belongs_to(range.example, range.prefix, listed) })
    and every number: FullNumber {
      every prefix in wanted {
        if belongs_to(number, prefix, listed) {
          any range in ranges { range.prefix == prefix }
        }
      }
    }
}

// The ranges are in dialing order, and none comes twice.
pub spec fn is_ascending(ranges: [Range]) -> Bool {
  every later in 0..ranges.size {
    every earlier in 0..later { ranges[earlier].prefix < ranges[later].prefix }
  }
}

// Returns the ranges in dialing order, so each comes after the broader ones around it. A prefix has
// no range if longer ones take all its numbers, as 440 to 449 would for 44.
pub fn split(listed: Set<Digits>) -> List<Range> {
  claim is_split(result, listed)
  claim is_ascending(result)
  claim every range in result { listed.has(range.prefix) }

  split_only(listed, listed)
}

// Returns just those of the ranges that have a `wanted` prefix.
pub fn split_only(wanted: Set<Digits>, listed: Set<Digits>) -> List<Range> {
  claim has_ranges(result, wanted, listed)
  claim is_ascending(result)
  claim every range in result { wanted.has(range.prefix) }

  var ranges = List<Range>()
  for prefix in wanted {
    invariant every range in ranges { wanted.has(range.prefix) and not _rest.has(range.prefix) }
    invariant ranges.all_distinct(range => range.prefix)
    invariant every number: FullNumber {
      every done in wanted {
        if not _rest.has(done) and belongs_to(number, done, listed) {
          any range in ranges { range.prefix == done }
        }
      }
    }

    full = complete(prefix, listed) else continue
    size = max(prefix.size, countries.usual_size(prefix))
    ranges.push(Range { prefix, example: full[..size] })
  }

  ranges.sort_by(range => range.prefix)
  ranges
}

// The number is in the range, and no listed prefix or scope tells it from the range's example.
pub spec fn stands_for(
  range: Range,
  number: Digits,
  scopes: [Digits],
  listed: Set<Digits>,
) -> Bool {
  number.starts_with(range.prefix)
    and (every prefix in listed {
      number.starts_with(prefix) == range.example.starts_with(prefix)
    })
    and (every scope in scopes {
      number.starts_with(scope) == range.example.starts_with(scope)
    })
}

// Returns the ranges of just the numbers that start with one of `scopes`.
pub fn within(scopes: [Digits], listed: Set<Digits>) -> List<Range> {
  claim every number: FullNumber {
    if any scope in scopes { number.starts_with(scope) } {
      any range in result { stands_for(range, number, scopes, listed) }
    }
  }

  inside = listed_under(scopes, listed)
  found = split(inside)
  prove every number: FullNumber {
    if any scope in scopes { number.starts_with(scope) } {
      any range in found { stands_for(range, number, scopes, listed) }
    }
  } by {
    is_stood_for(number, found, scopes, listed, inside)
  }

  found
}

// Returns the scopes, and each listed prefix that starts with one.
pub fn listed_under(scopes: [Digits], listed: Set<Digits>) -> Set<Digits> {
  claim every scope in scopes { result.has(scope) }
  claim every prefix in listed {
    every scope in scopes {
      if prefix.starts_with(scope) { result.has(prefix) }
    }
  }

  claim every prefix in result {
    any scope in scopes { prefix.starts_with(scope) }
  }

  outer = Set.of(scopes)
  var inside = copy outer
  for prefix in listed {
    if any size in 1..prefix.size { outer.has(prefix[..size]) } { inside.add(prefix) }
  }

  inside
}

// Extends `start` to a number of the greatest length without running into a listed prefix.
fn complete(start: Digits, listed: Set<Digits>) -> Digits? {
  claim if result is some(number) {
    number.size == digits.max_size and belongs_to(number, start, listed)
  }

  claim if result is none {
    every number: FullNumber { not belongs_to(number, start, listed) }
  }

  if start.size == digits.max_size { return start }
  for step in 0..10 {
    // The digits count up where they can, so that an example looks like a phone number.
    longer = digits.extended(start, (start.size + step) % 10)
    if not listed.has(longer) and complete(longer, listed) is some(number) { return number }
  }

  none
}
