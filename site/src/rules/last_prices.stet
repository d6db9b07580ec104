// A customer's range that's blocked or deleted is held to its last price, or blocking and reopening
// would get around the notice period. The deck usually still shows that price. But a block can
// cover it up, by being dated back over it or by taking its day, and it's then kept here.
//
// A `Covered` has all of a customer's covered prices, and one number's are a `History`.
import time { Date }
import ./days { earliest, is_before }
import ./deck { Deck, Rate, same_rate }
import ./digits { Digits }
import ./edits { Edit }
import ./history { Change, History }
import ./prices { Price }
import ./ranges

part proofs/last_prices

// Each range's covered prices, by the day that they count from. A number has just those of its
// longest prefix here, so a narrower range that never had a price is listed without it.
pub data Covered { by_prefix: Map<Digits, History> = Map() }

spec fn Covered.is_longest(self, prefix: Digits, number: Digits) -> Bool {
  number.starts_with(prefix) and every other, _ in @by_prefix {
    if number.starts_with(other) { other.size <= prefix.size }
  }
}

pub fn Covered.history_of(self, number: Digits) -> History {
  claim never panics
  claim every prefix, found in @by_prefix {
    if @is_longest(prefix, number) { identical(result, found) }
  }

  claim result.changes.is_empty()
    or any prefix, found in @by_prefix { @is_longest(prefix, number) and identical(result, found) }

  for size in reverse 1..number.size + 1 {
    if @by_prefix.get(number[..size]) is some(found) { return found }
  }

  History()
}

// Returns those that a prefix's numbers would have if it weren't listed here.
fn Covered.history_around(self, prefix: Digits) -> History {
  if prefix.size == 1 { History() } else { @history_of(prefix[..prefix.size - 1]) }
}

// Returns the price that an increase is judged by. That's the number's price on the day, or else
// the later of the last that the list shows and the last in its `covered_history`.
pub fn last_price(deck: Deck, covered_history: History, number: Digits, day: Date) -> Price? {
  claim if deck.price(number, day) is some(price) { result == price }

  // It's the last that the list shows, unless a covered price has begun since the number had that.
  claim match covered_history.change_on(day) {
    some(entry)
      if every on: Date {
        if entry.from <= on <= day { deck.price(number, on) is none }
      } => result == entry.price()
    else => every price: Price { (result == price) == deck.last_charged(price, number, day) }
  }

  if covered_history.change_on(day) is some(entry) and deck.has_no_price(number, entry.from, day) {
    return entry.price()
  }

  deck.last_listed_price(number, day)
}

pub spec fn Covered.last_price(self, deck: Deck, number: Digits, day: Date) -> Price? {
  last_price(deck, @history_of(number), number, day)
}

// A range may still have its own last price after the deck has stopped listing it.
pub fn Covered.listed_with(self, deck: Deck) -> Set<Digits> {
  claim every prefix, _ in deck.listings { result.has(prefix) }
  claim every prefix, _ in @by_prefix { result.has(prefix) }

  var listed = ranges.listed_in(deck, [])
  for prefix, _ in @by_prefix { listed.add(prefix) }
  listed
}

// What's being saved. `first_allowed` is the day that a notice given today would end.
pub data Save { changes: [Edit], today: Date, first_allowed: Date }

// Each of a number's covered prices was covered already, or was the number's own on that day.
pub spec fn are_its_own(kept: History, earlier: History, deck: Deck, number: Digits) -> Bool {
  every entry in kept.changes {
    (entry.price() is some(price) and deck.price(number, entry.from) == price)
      or any other in earlier.changes {
        other.from == entry.from and other.price() == entry.price()
      }
  }
}

// If the number had a price on that day and is now blocked, that's its last price.
pub spec fn is_held(kept: History, deck: Deck, revised: Deck, number: Digits, day: Date) -> Bool {
  if deck.price(number, day) is some(price) and revised.blocks(number, day) {
    last_price(revised, kept, number, day) == price
  }
}

spec fn follows(
  kept: History,
  earlier: History,
  deck: Deck,
  revised: Deck,
  number: Digits,
  save: Save,
) -> Bool {
  are_its_own(kept, earlier, deck, number)
    and (is_held(kept, deck, revised, number, save.today)
      or any change in save.changes { change is :erase(_, _) })
}

// Each number that none of the edits matches has just the covered prices that it had.
pub spec fn Covered.keeps_unmatched(self, earlier: Covered, changes: [Edit]) -> Bool {
  every number: Digits {
    (any change in changes { number.starts_with(change.prefix()) })
      or @history_of(number).changes == earlier.history_of(number).changes
  }
}

// Returns the covered prices once a save has made `revised` out of the deck.
pub fn Covered.after_save(self, deck: Deck, revised: Deck, save: Save) -> Covered {
  proved require every prefix, _ in revised.listings {
    deck.listings.has(prefix) or any change in save.changes { change.prefix() == prefix }
  }

  proved require every prefix: Text {
    revised.charge_of(prefix, save.today) == deck.charge_of(prefix, save.today)
      or any change in save.changes { change.prefix() == prefix }
  }

  claim every number: Digits {
    follows(result.history_of(number), @history_of(number), deck, revised, number, save)
  }

  claim result.keeps_unmatched(self, save.changes)

  erased =
    Set.of(save.changes.filter_map(it => if it is :erase(_, _) { it.prefix() } else { none }))
  var all = copy self

  // A prefix matches just what the numbers in its range do, so it can stand for them.
  touched = ranges.listed_under(save.changes.map(it => it.prefix()), @listed_with(deck))
  for prefix in touched {
    invariant every done in touched {
      _rest.has(done)
        or (all.by_prefix.get(done) is some(kept)
          and follows(kept, @history_of(done), deck, revised, done, save))
    }

    invariant every other: Digits {
      touched.has(other) or identical(all.by_prefix.get(other), @by_prefix.get(other))
    }

    all.by_prefix[prefix] =
      history_after_save(@history_of(prefix), deck, revised, prefix, save, erased)
  }

  prove is_within(touched, self, deck, revised, save)
  prove every number: Digits {
    follows(all.history_of(number), @history_of(number), deck, revised, number, save)
  } by {
    follows_its_range(all, self, deck, revised, save, touched, number)
  }

  prove every number: Digits {
    (any change in save.changes { number.starts_with(change.prefix()) })
      or all.history_of(number).changes == @history_of(number).changes
  } by {
    if not any change in save.changes { number.starts_with(change.prefix()) } {
      is_untouched(all, self, touched, number)
    }
  }

  all.compacted()
}

// Returns one number's covered prices after the save, given the `earlier` ones. It goes through the
// number's days, and keeps each price that `revised` doesn't show and that alters the last price.
fn history_after_save(
  earlier: History,
  deck: Deck,
  revised: Deck,
  number: Digits,
  save: Save,
  erased: Set<Digits>,
) -> History {
  claim are_its_own(result, earlier, deck, number)
  claim if erased.is_empty() { is_held(result, deck, revised, number, save.today) }

  var kept = History()
  var previous: Price? = none
  var next = some(days.dawn)
  while next is some(day) {
    invariant are_its_own(kept, earlier, deck, number)
    invariant every entry in kept.changes { is_before(entry.from, next) }
    invariant if erased.is_empty() and is_before(save.today, next) {
      is_held(kept, deck, revised, number, save.today)
    }

    rate = deck.rate(number, day)
    hidden = match rate {
      some(listed) => newly_covered(listed.price, previous, revised, number, day, save)
      none => still_covered(earlier, revised, number, day)
    }

    // A price that was charged is the last price. Any other only counts if it's a cut.
    if hidden is some(entry) {
      last = last_price(revised, kept, number, day)
      counts = if was_charged(rate, day, save, erased) {
        entry.price() != last
      } else {
        is_lower(entry.price(), last)
      }

      if counts { kept.put(entry) }
    }

    previous = rate?.price
    next = earliest(
      earliest(deck.next_change(number, day), revised.next_change(number, day)),
      earlier.next_change(day),
    )
    if day <= save.today and is_before(save.today, next) {
      proof keeps_last_price(revised, kept, number, day, save.today)
    }
  }

  kept
}

// Returns an entry for the price that the number had on that day, if the save has blocked it. After
// today, only a new price inside the notice period matters. One that just carries on the `previous`
// day's has been seen already, and a later one could still be taken back with notice.
fn newly_covered(
  price: Price,
  previous: Price?,
  revised: Deck,
  number: Digits,
  day: Date,
  save: Save,
) -> Change? {
  matters = day <= save.today or (day < save.first_allowed and previous != price)
  if matters and revised.blocks(number, day) { entry_for(day, price) } else { none }
}

// Returns the earlier entry that begins on that day, unless the save has given the day a price.
fn still_covered(earlier: History, revised: Deck, number: Digits, day: Date) -> Change? {
  entry = try earlier.change_on(day)
  if entry.from == day and revised.price(number, day) is none { entry } else { none }
}

// The day has come, and the save doesn't say that its `rate` was a mistake, by erasing an entry of
// that prefix.
fn was_charged(rate: Rate?, day: Date, save: Save, erased: Set<Digits>) -> Bool {
  day <= save.today and not (rate is some(listed) and erased.has(listed.prefix))
}

// An entry with no price says that the number has no last price from that day.
pub fn entry_for(from: Date, price: Price?) -> Change {
  Change { from, charge: price.map(amount => :priced(amount)) }
}

// Any price is lower than no limit at all, so a first price counts as a cut.
pub fn is_lower(price: Price?, limit: Price?) -> Bool {
  price is some(amount) and not (limit is some(most) and amount >= most)
}

// Returns the covered prices once the deck has been `shortened` by forgetting what ended by that
// day. A range may then have no last price, but never an older one, or another range's.
pub fn Covered.after_forgetting(self, deck: Deck, shortened: Deck, day: Date) -> Covered {
  var all = Covered {}
  for prefix in @listed_with(deck) {
    earlier = @history_of(prefix)

    // A covered price that a listed one has replaced mustn't come back once that's forgotten.
    var kept = History()
    for entry in earlier.changes {
      if deck.has_no_price(prefix, entry.from, day) { kept.put(entry) }
    }

    // If what's left would give the range another price, its own is recorded.
    price = last_price(deck, earlier, prefix, day)
    if last_price(shortened, kept, prefix, day) is some(shown) and shown != price {
      kept.put(entry_for(day, price))
    }

    all.by_prefix[prefix] = kept
  }

  all.compacted()
}

// Leaves out each range that has the same covered prices as the one around it.
pub fn Covered.compacted(self) -> Covered {
  claim every number: Digits {
    result.history_of(number).changes == @history_of(number).changes
  } by {
    same_history(self, result, number)
  }

  var fewer = Covered {}
  for prefix, own in @by_prefix {
    invariant every done, kept in fewer.by_prefix { identical(@by_prefix.get(done), some(kept)) }

    if own != @history_around(prefix) { fewer.by_prefix[prefix] = own }
  }

  fewer
}
