// The changes that an analyst makes to a deck, and what they do to its numbers' rates.
import time { Date }
import ./days { Span, earliest, is_before }
import ./deck { Deck, Line, Listing, Match, same_rate }
import ./digits { Digits, FullNumber }
import ./history { Change, History }
import ./prices { Price }
import ./ranges { Range }
import ./reopening { Covered }

part proofs/edits

// `delete` takes a prefix out from a day on. `erase` forgets one dated entry, as for a mistake.
// `relist` gives a prefix just a history's prices and blocks from a day on, as a whole list does.
pub type Edit =
  | put(Line)
  | delete(prefix: Digits, from: Date)
  | erase(prefix: Digits, from: Date)
  | relist(prefix: Digits, from: Date, history: History)

pub fn Edit.prefix(self) -> Digits {
  match self {
    :put(line) => line.prefix
    :delete(prefix, _) | :erase(prefix, _) | :relist(prefix, _, _) => prefix
  }
}

pub fn Edit.from(self) -> Date {
  match self {
    :put(line) => line.from
    :delete(_, from) | :erase(_, from) | :relist(_, from, _) => from
  }
}

// The lines that these edits put, in order.
pub spec fn lines_of(edits: [Edit]) -> [Line] {
  last = edits.last() else return []
  earlier = lines_of(edits[..edits.size - 1])
  if last is :put(line) { earlier + [line] } else { earlier }
}

// The only edits to this prefix that have begun by that day are lines.
pub spec fn only_puts(edits: [Edit], prefix: Str, day: Date) -> Bool {
  every change in edits {
    change is :put(_) or change.prefix() != prefix or day < change.from()
  }
}

// None of the edits to this prefix has begun by that day.
pub spec fn leaves_alone(edits: [Edit], prefix: Str, day: Date) -> Bool {
  every change in edits { change.prefix() != prefix or day < change.from() }
}

// No edit after this one is to the same prefix.
pub spec fn is_last_word(edits: [Edit], at: Int) -> Bool {
  require 0 <= at < edits.size

  every later in at + 1..edits.size { edits[later].prefix() != edits[at].prefix() }
}

pub spec fn is_in_effect(change: Edit, deck: Deck) -> Bool {
  match change {
    :put(line) => deck.charge_of(line.prefix, line.from) == line.charge
    :delete(prefix, from) => every day: Date { day < from or deck.charge_of(prefix, day) is none }
    :erase(prefix, from) => every entry: Change {
      entry.from != from or not deck.has_entry(prefix, entry)
    }
    :relist(prefix, from, history) => every day: Date {
      day < from or deck.charge_of(prefix, day) == history.charge_on(day)
    }
  }
}

pub fn applied(deck: Deck, edits: [Edit]) -> Deck {
  // An edit changes no other prefix, and no earlier day.
  claim every prefix: Text, day: Date {
    if leaves_alone(edits, prefix, day) {
      result.charge_of(prefix, day) == deck.charge_of(prefix, day)
    }
  }

  claim every prefix, _ in result.listings {
    deck.listings.has(prefix) or any change in edits { change.prefix() == prefix }
  }

  // Until it gets another kind of edit, a prefix has its lines' prices on just the days they last.
  claim every prefix: Text, day: Date {
    if only_puts(edits, prefix, day) {
      result.charge_of(prefix, day) == deck.entry_after(lines_of(edits), prefix, day)?.charge
    }
  }

  // The last edit to each prefix has its effect, whatever came before it.
  claim every at, change in edits {
    if is_last_word(edits, at) { is_in_effect(change, result) }
  }

  var revised = copy deck
  for done, change in edits {
    invariant every prefix: Text, day: Date {
      if leaves_alone(edits, prefix, day) {
        revised.charge_of(prefix, day) == deck.charge_of(prefix, day)
      }
    }

    invariant every prefix, _ in revised.listings {
      deck.listings.has(prefix) or any other in edits { other.prefix() == prefix }
    }

    invariant every prefix: Text, day: Date {
      if only_puts(edits, prefix, day) {
        revised.entry_of(prefix, day) == deck.entry_after(lines_of(edits[..done]), prefix, day)
      }
    }

    invariant every at in 0..done {
      if is_last_word(edits, at) { is_in_effect(edits[at], revised) }
    }

    apply(edit revised, change)
  }

  revised.drop_unused()
  revised
}

fn apply(edit deck: Deck, change: Edit) {
  claim is_in_effect(change, deck)
  claim every prefix: Text {
    prefix == change.prefix()
      or identical(deck.listings.get(prefix), (old deck).listings.get(prefix))
  }

  claim every day: Date {
    if day < change.from() {
      deck.entry_of(change.prefix(), day) == (old deck).entry_of(change.prefix(), day)
    }
  }

  claim if change is :put(line) { deck.adds([line], old deck) }

  // Erasing one of a prefix's entries leaves the rest.
  claim if change is :erase(prefix, from) {
    every entry: Change {
      entry.from == from or deck.has_entry(prefix, entry) == (old deck).has_entry(prefix, entry)
    }
  }

  match change {
    :put(line) => deck.put(line)
    :delete(prefix, from) => if edit deck.listings.get(prefix) is some(listing) {
      listing.history.end(from)
    }
    :erase(prefix, from) => if edit deck.listings.get(prefix) is some(listing) {
      listing.history.erase(from)
    }
    :relist(prefix, from, history) => {
      edit listing =
        deck.listings.get_or_insert(prefix, Listing { destination: "", history: History() })
      listing.history.follow(history, from)
    }
  }
}

// Counts the prices, blocks and deletions that were to start on days that the edits relist, and
// that don't agree with what's put in their place.
pub fn count_overruled(deck: Deck, edits: [Edit]) -> Int {
  edits.sum(change => {
    :relist(prefix, from, history) = change else return 0
    listing = deck.listings.get(prefix) else return 0
    listing.history.changes.count(it => it.from >= from and it.charge != history.charge_on(it.from))
  })
}

// Returns the ranges, out of those that `listed` makes, whose rates the edits could change.
fn touched(edits: [Edit], listed: Set<Digits>) -> List<Range> {
  ranges.within(edits.map(change => change.prefix()), listed)
}

// Days on which the edits give a range a different match. `last_price` is that of `before`, or else
// the last that the range had before its rate was deleted or blocked, even if a block covers it up.
pub data Shift { range: Range, span: Span, before: Match?, after: Match?, last_price: Price? }

// A price for numbers that never had one isn't an increase.
pub fn Shift.is_increase(self) -> Bool {
  @last_price is some(was) and @after?.charge is some(:priced(now)) and now > was
}

// The range doesn't just keep its price under another prefix, or get blocked.
pub fn Shift.reprices(self) -> Bool {
  @after?.charge != :blocked and @after?.charge != @before?.charge
}

// On each of the shift's days, its example has one match before the edits and another after them.
pub spec fn is_real(shift: Shift, deck: Deck, covered: Covered, revised: Deck) -> Bool {
  shift.before != shift.after and every day: Date {
    if shift.span.has(day) {
      describes(shift, deck, covered, revised, shift.range.example, day)
    }
  }
}

pub spec fn describes(
  shift: Shift,
  deck: Deck,
  covered: Covered,
  revised: Deck,
  number: Digits,
  day: Date,
) -> Bool {
  shift.span.has(day)
    and number.starts_with(shift.range.prefix)
    and shift.before == deck.longest_match(number, day)
    and shift.after == revised.longest_match(number, day)
    and shift.last_price == covered.last_price(deck, number, day)
}

// Returns every shift that the edits make, in dialing order and then by date.
pub fn shifts(deck: Deck, edits: [Edit], covered: Covered = Covered {}) -> List<Shift> {
  claim edits.is_empty() or applied(deck, edits) returns _
  claim every shift in result { is_real(shift, deck, covered, applied(deck, edits)) }

  // No call's rate changes unseen, on any day, and none is blocked or reopened unseen.
  claim if applied(deck, edits) returns after {
    every number: FullNumber, day: Date {
      if after.longest_match(number, day) != deck.longest_match(number, day) {
        any shift in result { describes(shift, deck, covered, after, number, day) }
      }
    }
  }

  since = edits.map(change => change.from()).min() else return []
  revised = applied(deck, edits)
  listed = covered.listed_with(deck)
  all_ranges = touched(edits, listed)
  var found = List<Shift>()
  for at, range in all_ranges {
    invariant every done in all_ranges[..at] { covers(found, done, deck, covered, revised, since) }

    found.append(shifts_in(range, deck, covered, revised, since))
  }

  prove every number: FullNumber, day: Date {
    if revised.longest_match(number, day) != deck.longest_match(number, day) {
      any shift in found { describes(shift, deck, covered, revised, number, day) }
    }
  } by {
    is_shown(found, all_ranges, listed, edits, deck, covered, revised, since, number, day)
  }

  found
}

fn shifts_in(
  range: Range,
  deck: Deck,
  covered: Covered,
  revised: Deck,
  since: Date,
) -> List<Shift> {
  claim every shift in result { is_real(shift, deck, covered, revised) }
  claim covers(result, range, deck, covered, revised, since)

  covered_prices = covered.prices_of(range.example)
  var found = List<Shift>()
  var next = some(since)
  while next is some(from) {
    invariant every shift in found {
      shift.range == range and is_real(shift, deck, covered, revised)
    }

    invariant every day: Date {
      if since <= day
          and is_before(day, next)
          and revised.longest_match(range.example, day) != deck.longest_match(range.example, day) {
        any shift in found { shift.span.has(day) }
      }
    }

    until = earliest(
      earliest(deck.next_change(range.example, from), revised.next_change(range.example, from)),
      covered_prices.next_change(from),
    )
    (before, after) =
      (deck.longest_match(range.example, from), revised.longest_match(range.example, from))
    last_price = reopening.last_price(deck, covered_prices, range.example, from)
    prove every day: Date {
      if from <= day and is_before(day, until) {
        covered.last_price(deck, range.example, day) == last_price
      }
    } by {
      reopening.keeps_last_price(deck, covered_prices, range.example, from, day)
    }

    if edit found.last() is some(last)
        and last.span.until == from
        and (last.before, last.after, last.last_price) == (before, after, last_price) {
      last.span.until = until
    } else if before != after {
      found.push(Shift { range, span: Span { from, until }, before, after, last_price })
    }

    next = until
  }

  found
}

// Returns a shift that raises a price before `first_allowed`, if there is one. Deleting a cheap
// prefix can do that as surely as a new price can.
pub fn early_increase(shifts: [Shift], first_allowed: Date) -> Shift? {
  claim match result {
    some(shift) => shifts.has(shift) and shift.is_increase() and shift.span.from < first_allowed
    none => every shift in shifts { not shift.is_increase() or shift.span.from >= first_allowed }
  }

  shifts.first_where(shift => shift.is_increase() and shift.span.from < first_allowed)
}
