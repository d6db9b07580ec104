// A rate deck is one supplier's or customer's dated list of prefixes, prices and blocks. Every
// price that the page gives for a number comes from `Deck.longest_match`.
import json { Json }
import time { Date }
import ./days { earliest, is_before }
import ./digits { Digits }
import ./history { Change, Charge, History, StoredChange }
import ./prices { Price }

pub data Listing { destination: Text, history: History }

pub data Deck { listings: Map<Digits, Listing> = Map() }

// One line of a rate list. With no charge, it deletes the prefix from that day.
pub data Line { prefix: Digits, from: Date, charge: Charge?, destination: Text = "" }

pub fn Line.change(self) -> Change { Change { from: @from, charge: @charge } }

// A notice's lines are stored in the same way as a history's changes.
pub data StoredLine {
  prefix: Digits,
  from: Date,
  price: Price?,
  is_blocked: Bool = false,
  destination: Text = "",
} where price is none or not is_blocked

pub StoredLine is Json { omits_defaults = true }

pub Line is StandIn {
  fn stand_in(self) -> StoredLine {
    StoredChange { from, price, is_blocked } = @change().stand_in()
    StoredLine { prefix: @prefix, from, price, is_blocked, destination: @destination }
  }

  fn from_stand_in(take stored: StoredLine) -> Line? {
    StoredLine { prefix, from, price, is_blocked, destination } = take stored
    Line { prefix, from, charge: history.stored_charge(price, is_blocked), destination }
  }
}

// The prefix that decides a number's rate, and what it says.
pub data Match { prefix: Digits, charge: Charge }

// A price, and the prefix that decided it.
pub data Rate { prefix: Digits, price: Price }

// Returns the price or the block of exactly this prefix, if it's in force on the day.
pub fn Deck.charge_of(self, prefix: Str, day: Date) -> Charge? {
  // An entry holds from its own day until the prefix's next entry begins.
  claim if @listings.get(prefix) is some(listing) {
    every entry in listing.history.changes {
      if entry.from <= day
          and not any next in listing.history.changes { entry.from < next.from <= day } {
        result == entry.charge
      }
    }
  }

  // There's nothing before the prefix's first entry, or for a prefix that isn't listed.
  claim if result is not none {
    @listings.get(prefix) is some(listing)
      and any entry in listing.history.changes { entry.from <= day and entry.charge == result }
  }

  (try @listings.get(prefix)).history.charge_on(day)
}

// The longest matching prefix in force on the day decides the rate.
pub fn Deck.longest_match(self, number: Digits, day: Date) -> Match? {
  claim never panics
  claim if result is some(found) {
    number.starts_with(found.prefix) and @charge_of(found.prefix, day) == found.charge
  }

  claim every prefix, _ in @listings {
    if number.starts_with(prefix) and @charge_of(prefix, day) is not none {
      result is some(found) and found.prefix.size >= prefix.size
    }
  }

  for size in reverse 1..number.size + 1 {
    prefix = number[..size]
    if @charge_of(prefix, day) is some(charge) { return Match { prefix, charge } }
  }

  none
}

// A number whose longest match is blocked has no rate, and doesn't fall back.
pub fn Deck.rate(self, number: Digits, day: Date) -> Rate? {
  claim never panics

  // No longer prefix is in force, whether with a price or with a block.
  claim if result is some(rate) {
    number.starts_with(rate.prefix)
      and @charge_of(rate.prefix, day) == :priced(rate.price)
      and every prefix, _ in @listings {
        if number.starts_with(prefix) and @charge_of(prefix, day) is not none {
          rate.prefix.size >= prefix.size
        }
      }
  }

  claim (result is none) == (@longest_match(number, day) is none or @blocks(number, day))

  found = try @longest_match(number, day)
  Rate { prefix: found.prefix, price: try found.charge.price() }
}

// Returns the price or the block of the number's longest match.
pub fn Deck.charge(self, number: Digits, day: Date) -> Charge? {
  @longest_match(number, day)?.charge
}

pub fn Deck.blocks(self, number: Digits, day: Date) -> Bool {
  @longest_match(number, day)?.charge == :blocked
}

pub fn Deck.price(self, number: Digits, day: Date) -> Price? {
  claim match @rate(number, day) {
    some(rate) => result == rate.price
    none => result is none
  }

  @rate(number, day)?.price
}

// The number has had this price by that day, and no other since, though it may now have none.
pub spec fn Deck.last_charged(self, price: Price, number: Digits, day: Date) -> Bool {
  any since: Date {
    since <= day and @price(number, since) == price and every later: Date {
      if since <= later <= day and @price(number, later) is some(other) { other == price }
    }
  }
}

// Returns the number's price on that day, or else the last that the list shows it had before its
// rate was deleted or blocked. A block may have covered a later one, so an increase is judged by
// `last_prices.last_price`, and not by this.
pub fn Deck.last_listed_price(self, number: Digits, day: Date) -> Price? {
  claim every price: Price { (result == price) == @last_charged(price, number, day) }

  var priced_on: Date? = none
  var next = some(days.dawn)
  while next is some(from) and from <= day {
    decreases if next is some(first) { max(time.days_between(first, day) + 1, 0) } else { 0 }
    invariant if priced_on is some(since) {
      since <= day and is_before(since, next) and @price(number, since) is not none
    }

    invariant every other: Date {
      if is_before(other, next) and @price(number, other) is some(price) {
        priced_on is some(since) and (other < since or @price(number, since) == price)
      }
    }

    if @price(number, from) is not none { priced_on = from }
    next = @next_change(number, from)
  }

  @price(number, try priced_on)
}

// The number has no price on any day from `since` to `day`.
pub fn Deck.has_no_price(self, number: Digits, since: Date, day: Date) -> Bool {
  claim result == every on: Date {
    if since <= on <= day { @price(number, on) is none }
  }

  var next = some(since)
  while next is some(from) and from <= day {
    decreases if next is some(first) { max(time.days_between(first, day) + 1, 0) } else { 0 }
    invariant if next is some(coming) { coming >= since }
    invariant every on: Date {
      if since <= on and is_before(on, next) { @price(number, on) is none }
    }

    if @price(number, from) is not none { return false }
    next = @next_change(number, from)
  }

  true
}

// Returns the match that a prefix's numbers would have without it.
pub fn Deck.fallback(self, prefix: Digits, day: Date) -> Match? {
  claim if result is some(found) {
    found.prefix.size < prefix.size
      and prefix.starts_with(found.prefix)
      and @charge_of(found.prefix, day) == found.charge
  }

  claim every broader, _ in @listings {
    if broader.size < prefix.size
        and prefix.starts_with(broader)
        and @charge_of(broader, day) is not none {
      result is some(found) and found.prefix.size >= broader.size
    }
  }

  if prefix.size == 1 { return none }
  @longest_match(prefix[..prefix.size - 1], day)
}

// Returns the first day after this one on which the number's rate may be different.
pub fn Deck.next_change(self, number: Digits, day: Date) -> Date? {
  claim is_before(day, result)
  claim every later: Date {
    if day <= later and is_before(later, result) {
      @longest_match(number, later) == @longest_match(number, day)
        and @rate(number, later) == @rate(number, day)
    }
  }

  // None of its prefixes has a new entry before then, even one that repeats a price.
  claim every later: Date {
    if day <= later and is_before(later, result) {
      every prefix, _ in @listings {
        if number.starts_with(prefix) { @entry_of(prefix, later) == @entry_of(prefix, day) }
      }
    }
  }

  var next: Date? = none
  for size in 1..number.size + 1 {
    invariant every later: Date {
      if day <= later and is_before(later, next) {
        every prefix, _ in @listings {
          if prefix.size < size and number.starts_with(prefix) {
            @entry_of(prefix, later) == @entry_of(prefix, day)
          }
        }
      }
    }

    if @listings.get(number[..size]) is some(listing) {
      next = earliest(next, listing.history.next_change(day))
    }
  }

  prove every later: Date {
    if day <= later and is_before(later, next) {
      @longest_match(number, later) == @longest_match(number, day)
    }
  } by {
    same_rate(self, number, later, number, day)
  }

  next
}

// Two calls have the same rate if they match the same prefixes, with the same charges.
pub proof fn same_rate(deck: Deck, number: Digits, day: Date, other: Digits, other_day: Date) {
  require every prefix, _ in deck.listings {
    number.starts_with(prefix) == other.starts_with(prefix)
      and if number.starts_with(prefix) {
        deck.charge_of(prefix, day) == deck.charge_of(prefix, other_day)
      }
  }

  claim deck.longest_match(number, day) == deck.longest_match(other, other_day)
  claim deck.rate(number, day) == deck.rate(other, other_day)
}

pub spec fn Deck.has_entry(self, prefix: Str, entry: Change) -> Bool {
  @listings.get(prefix) is some(listing) and listing.history.changes.has(entry)
}

// Many claims are about 15-digit numbers. A shorter one has the rate of any that begins with it,
// unless it stops partway through a listed prefix.
pub proof fn shorter_is_alike(deck: Deck, shorter: Digits, longer: Digits, day: Date) {
  require longer.starts_with(shorter)
  require every prefix, _ in deck.listings { prefix == shorter or not prefix.starts_with(shorter) }
  claim deck.rate(shorter, day) == deck.rate(longer, day)
}

// The entry that's in force for exactly this prefix, which may be its deletion.
pub spec fn Deck.entry_of(self, prefix: Str, day: Date) -> Change? {
  (try @listings.get(prefix)).history.change_on(day)
}

// Records a line. One that names no destination leaves the prefix's name as it was.
pub fn Deck.put(edit self, line: Line) {
  claim @charge_of(line.prefix, line.from) == line.charge

  // The line lasts until its prefix's next entry, and that one and any after it still stand.
  claim every prefix: Text, day: Date {
    was = (old self).entry_of(prefix, day)
    @entry_of(prefix, day)
      == if prefix == line.prefix { history.overlaid(was, line.change(), day) } else { was }
  }

  claim every prefix: Text, day: Date {
    if prefix != line.prefix or day < line.from {
      @charge_of(prefix, day) == (old self).charge_of(prefix, day)
    }
  }

  claim @listings.has(line.prefix)
  claim every prefix: Text {
    prefix == line.prefix or identical(@listings.get(prefix), (old @listings).get(prefix))
  }

  edit listing =
    @listings.get_or_insert(line.prefix, Listing { destination: "", history: History() })
  listing.history.put(line.change())
  if not line.destination.is_empty() { listing.destination = line.destination }
}

// The entry that would be in force if these lines were recorded, one after another.
pub spec fn Deck.entry_after(self, lines: [Line], prefix: Str, day: Date) -> Change? {
  line = lines.last() else return @entry_of(prefix, day)
  was = @entry_after(lines[..lines.size - 1], prefix, day)
  if prefix != line.prefix { return was }
  history.overlaid(was, line.change(), day)
}

// This deck is the earlier one with these lines recorded, and no other change to its entries.
pub spec fn Deck.adds(self, lines: [Line], earlier: Deck) -> Bool {
  every prefix: Text, day: Date {
    @entry_of(prefix, day) == earlier.entry_after(lines, prefix, day)
  }
}

// Returns every entry, past and future, in dialing order and then by date.
pub fn Deck.lines(self) -> List<Line> {
  var lines = List<Line>()
  for prefix, listing in @listings {
    for change in listing.history.changes {
      lines.push(Line {
        prefix,
        from: change.from,
        charge: change.charge,
        destination: listing.destination,
      })
    }
  }

  lines.sort_by(line => line.prefix)
  lines
}

// The two decks give each prefix the same price or block, on this day and every later one.
pub spec fn Deck.agrees_from(self, day: Date, other: Deck) -> Bool {
  every prefix: Text, later: Date {
    if later >= day { @charge_of(prefix, later) == other.charge_of(prefix, later) }
  }
}

// Returns the prefixes that are blocked on this day or a later one.
pub fn Deck.blocked_from(self, day: Date) -> List<Digits> {
  @listings.keys().filter(prefix => {
    @charge_of(prefix, day) == :blocked
      or @listings[prefix].history.changes.any(it => it.from > day and it.charge == :blocked)
  })
}

// Drops the prices that had ended by this day, to save room. The numbers that start with a prefix
// in `keeping` keep their past, and so the broader prefixes that they match do too.
pub fn Deck.forget_before(edit self, day: Date, keeping: [Digits] = []) {
  claim @agrees_from(day, old self)

  for prefix, edit listing in @listings {
    if keeping.any(kept => kept.starts_with(prefix) or prefix.starts_with(kept)) { continue }
    listing.history.forget_before(day)
  }

  @drop_unused()
}

// A prefix that never has a price or a block would only cut the ranges finer.
pub fn Deck.drop_unused(edit self) {
  claim every prefix: Text, day: Date {
    @charge_of(prefix, day) == (old self).charge_of(prefix, day)
  }

  claim every prefix, listing in @listings { identical((old @listings).get(prefix), some(listing)) }

  @listings.retain((_, listing) => listing.history.changes.any(change => change.charge is not none))
}
