// The changes that an analyst makes to a deck, and what they do to its numbers' rates.
import time { Date }
import ./days { Span, earliest }
import ./deck { Deck, Line, Rate }
import ./digits { Digits }
import ./ranges { Range }

// `delete` takes a prefix out from a day on. `erase` forgets one dated entry, as for a mistake.
pub type Edit = put(Line) | delete(prefix: Digits, from: Date) | erase(prefix: Digits, from: Date)

pub fn Edit.prefix(self) -> Digits {
  match self {
    :put(line) => line.prefix
    :delete(prefix, _) | :erase(prefix, _) => prefix
  }
}

pub fn Edit.from(self) -> Date {
  match self {
    :put(line) => line.from
    :delete(_, from) | :erase(_, from) => from
  }
}

pub fn applied(deck: Deck, edits: [Edit]) -> Deck {
  var revised = copy deck
  for change in edits {
    match change {
      :put(line) => revised.put(line)
      :delete(prefix, from) => if edit revised.listings.get(prefix) is some(listing) {
        listing.history.end(from)
      }
      :erase(prefix, from) => if edit revised.listings.get(prefix) is some(listing) {
        listing.history.erase(from)
      }
    }
  }

  revised.drop_unpriced()
  revised
}

// Returns the ranges, out of those that `listed` makes, whose rates the edits could change.
pub fn touched(edits: [Edit], listed: Set<Digits>) -> List<Range> {
  ranges.within(edits.map(change => change.prefix()), listed)
}

// Days on which the edits give a range a different rate.
pub data Shift { range: Range, span: Span, before: Rate?, after: Rate? }

// A price for numbers that had none isn't an increase.
pub fn Shift.is_increase(self) -> Bool {
  @before is some(before) and @after is some(after) and after.price > before.price
}

// Returns every shift that the edits make, in dialing order and then by date.
pub fn shifts(deck: Deck, edits: [Edit]) -> List<Shift> {
  since = edits.map(change => change.from()).min() else return []
  revised = applied(deck, edits)
  touched(edits, ranges.listed_in(deck, []))
    .flat_map(range => shifts_in(range, deck, revised, since))
}

fn shifts_in(range: Range, deck: Deck, revised: Deck, since: Date) -> List<Shift> {
  var found = List<Shift>()
  var next = some(since)
  while next is some(from) {
    until =
      earliest(deck.next_change(range.example, from), revised.next_change(range.example, from))
    (before, after) = (deck.rate(range.example, from), revised.rate(range.example, from))
    if edit found.last() is some(last)
        and last.span.until == from
        and (last.before, last.after) == (before, after) {
      last.span.until = until
    } else if before != after {
      found.push(Shift { range, span: Span { from, until }, before, after })
    }

    next = until
  }

  found
}

// Returns a shift that raises a price before `first_allowed`, if there is one. Deleting a cheap
// prefix can do that as surely as a new price can.
pub fn early_increase(shifts: [Shift], first_allowed: Date) -> Shift? {
  shifts.first_where(shift => shift.is_increase() and shift.span.from < first_allowed)
}
