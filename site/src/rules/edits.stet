// The changes that an analyst makes to a deck.
import time { Date }
import ./deck { Deck, Line, Listing }
import ./digits { Digits }
import ./history { Change, History }

// `delete` takes a prefix out from a day on. `erase` forgets one dated entry, as for a mistake.
// `relist` gives a prefix just a history's prices and blocks from a day on, as a whole list does.
pub type Edit =
  | put(Line)
  | delete(prefix: Digits, from: Date)
  | erase(prefix: Digits, from: Date)
  | relist(prefix: Digits, from: Date, history: History)

pub fn Edit.prefix(self) -> Digits {
  match self {
    :put(line) => line.prefix
    :delete(prefix, _) | :erase(prefix, _) | :relist(prefix, _, _) => prefix
  }
}

pub fn Edit.from(self) -> Date {
  match self {
    :put(line) => line.from
    :delete(_, from) | :erase(_, from) | :relist(_, from, _) => from
  }
}

// The lines that these edits put, in order.
pub spec fn lines_of(edits: [Edit]) -> [Line] {
  last = edits.last() else return []
  earlier = lines_of(edits[..edits.size - 1])
  if last is :put(line) { earlier + [line] } else { earlier }
}

// The only edits to this prefix that have begun by that day are lines.
pub spec fn only_puts(edits: [Edit], prefix: Str, day: Date) -> Bool {
  every change in edits {
    change is :put(_) or change.prefix() != prefix or day < change.from()
  }
}

// None of the edits to this prefix has begun by that day.
pub spec fn leaves_alone(edits: [Edit], prefix: Str, day: Date) -> Bool {
  every change in edits { change.prefix() != prefix or day < change.from() }
}

// No edit after this one is to the same prefix.
pub spec fn is_last_word(edits: [Edit], at: Int) -> Bool {
  require 0 <= at < edits.size

  every later in at + 1..edits.size { edits[later].prefix() != edits[at].prefix() }
}

pub spec fn is_in_effect(change: Edit, deck: Deck) -> Bool {
  match change {
    :put(line) => deck.charge_of(line.prefix, line.from) == line.charge
    :delete(prefix, from) => every day: Date { day < from or deck.charge_of(prefix, day) is none }
    :erase(prefix, from) => every entry: Change {
      entry.from != from or not deck.has_entry(prefix, entry)
    }
    :relist(prefix, from, history) => every day: Date {
      day < from or deck.charge_of(prefix, day) == history.charge_on(day)
    }
  }
}

pub fn applied(deck: Deck, edits: [Edit]) -> Deck {
  // An edit changes no other prefix, and no earlier day.
  claim every prefix: Text, day: Date {
    if leaves_alone(edits, prefix, day) {
      result.charge_of(prefix, day) == deck.charge_of(prefix, day)
    }
  }

  claim every prefix, _ in result.listings {
    deck.listings.has(prefix) or any change in edits { change.prefix() == prefix }
  }

  // Until it gets another kind of edit, a prefix has its lines' prices on just the days they last.
  claim every prefix: Text, day: Date {
    if only_puts(edits, prefix, day) {
      result.charge_of(prefix, day) == deck.entry_after(lines_of(edits), prefix, day)?.charge
    }
  }

  // The last edit to each prefix has its effect, whatever came before it.
  claim every at, change in edits {
    if is_last_word(edits, at) { is_in_effect(change, result) }
  }

  var revised = copy deck
  for done, change in edits {
    invariant every prefix: Text, day: Date {
      if leaves_alone(edits, prefix, day) {
        revised.charge_of(prefix, day) == deck.charge_of(prefix, day)
      }
    }

    invariant every prefix, _ in revised.listings {
      deck.listings.has(prefix) or any other in edits { other.prefix() == prefix }
    }

    invariant every prefix: Text, day: Date {
      if only_puts(edits, prefix, day) {
        revised.entry_of(prefix, day) == deck.entry_after(lines_of(edits[..done]), prefix, day)
      }
    }

    invariant every at in 0..done {
      if is_last_word(edits, at) { is_in_effect(edits[at], revised) }
    }

    apply(edit revised, change)
  }

  revised.drop_unused()
  revised
}

fn apply(edit deck: Deck, change: Edit) {
  claim is_in_effect(change, deck)
  claim every prefix: Text {
    prefix == change.prefix()
      or identical(deck.listings.get(prefix), (old deck).listings.get(prefix))
  }

  claim every day: Date {
    if day < change.from() {
      deck.entry_of(change.prefix(), day) == (old deck).entry_of(change.prefix(), day)
    }
  }

  claim if change is :put(line) { deck.adds([line], old deck) }

  // Erasing one of a prefix's entries leaves the rest.
  claim if change is :erase(prefix, from) {
    every entry: Change {
      entry.from == from or deck.has_entry(prefix, entry) == (old deck).has_entry(prefix, entry)
    }
  }

  match change {
    :put(line) => deck.put(line)
    :delete(prefix, from) => if edit deck.listings.get(prefix) is some(listing) {
      listing.history.end(from)
    }
    :erase(prefix, from) => if edit deck.listings.get(prefix) is some(listing) {
      listing.history.erase(from)
    }
    :relist(prefix, from, history) => {
      edit listing =
        deck.listings.get_or_insert(prefix, Listing { destination: "", history: History() })
      listing.history.follow(history, from)
    }
  }
}

// Counts the prices, blocks and deletions that were to start on days that the edits relist, and
// that don't agree with what's put in their place.
pub fn count_overruled(deck: Deck, edits: [Edit]) -> Int {
  edits.sum(change => {
    :relist(prefix, from, history) = change else return 0
    listing = deck.listings.get(prefix) else return 0
    listing.history.changes.count(it => it.from >= from and it.charge != history.charge_on(it.from))
  })
}
