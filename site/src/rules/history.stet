// What one prefix has cost, and will cost, over time.
import json { Json }
import time { Date }
import ./days { is_before }
import ./prices { Price }

// From this day on, the prefix has this price. With no price, it's deleted from that day.
pub data Change { from: Date, price: Price? }

pub type History { pub readonly changes: List<Change> }
  // The changes are in order of date, and no day has two.
  // allow(slow-guard): One prefix changes price a few times a month at most.
  claim every later in 0..@changes.size {
    every earlier in 0..later { @changes[earlier].from < @changes[later].from }
  }

pub History is Json

pub fn History.new() -> History { History { changes: [] } }

// Returns the change that's in force on a day, which is the latest one that has begun.
pub fn History.change_on(self, day: Date) -> Change? {
  claim match result {
    some(found) => @changes.has(found)
      and found.from <= day
      and every other in @changes { other.from <= found.from or other.from > day }
    none => every other in @changes { other.from > day }
  }

  @changes.last_where(change => change.from <= day)
}

pub fn History.price_on(self, day: Date) -> Price? { (try @change_on(day)).price }

// Returns the first day after this one on which the price may be different.
pub fn History.next_change(self, day: Date) -> Date? {
  claim is_before(day, result)
  claim every later: Date {
    if day <= later and is_before(later, result) { @change_on(later) == @change_on(day) }
  }

  (try @changes.first_where(change => change.from > day)).from
}

// What's in force on a day once a change is recorded, given what `was`. The change lasts from its
// own day until the next one that was already there.
pub spec fn overlaid(was: Change?, change: Change, day: Date) -> Change? {
  is_outlasted = was is some(later) and later.from > change.from
  if day < change.from or is_outlasted { was } else { some(change) }
}

// Records a change, in place of any that begins on the same day.
pub fn History.put(edit self, change: Change) {
  claim @change_on(change.from) == change
  claim every day: Date {
    @change_on(day) == overlaid((old self).change_on(day), change, day)
  }

  // No other entry is lost, and none is made up.
  claim every other in old @changes { other.from == change.from or @changes.has(other) }
  claim every other in @changes { other == change or (old @changes).has(other) }

  at = @changes.find_where(other => other.from >= change.from) else @changes.size
  if at < @changes.size and @changes[at].from == change.from {
    @changes[at] = change
  } else {
    @changes.insert(at, change)
  }
}

// Forgets the change that begins on this day, as if it had never been entered.
pub fn History.erase(edit self, from: Date) {
  claim every change: Change {
    @changes.has(change) == (change.from != from and (old @changes).has(change))
  }

  claim every day: Date {
    if day < from { @change_on(day) == (old self).change_on(day) }
  }

  @changes.retain(change => change.from != from)
}

// Ends the price on this day for good, so any change that was to come later is dropped.
pub fn History.end(edit self, from: Date) {
  claim every day: Date {
    @price_on(day) == if day < from { (old self).price_on(day) } else { none }
  }

  @changes.retain(change => change.from < from)
  if @changes.last() is some(last) and last.price is not none {
    @changes.push(Change { from, price: none })
  }
}

// From this day on, has just the other history's prices, in place of any that were recorded.
pub fn History.follow(edit self, other: History, from: Date) {
  claim every day: Date {
    if day < from {
      @change_on(day) == (old self).change_on(day)
    } else {
      @price_on(day) == other.price_on(day)
    }
  }

  @changes.retain(change => change.from < from)
  @changes.extend(other.changes.filter(change => change.from >= from))

  // Suppliers repeat their old rows in every list, so those only take up an entry if they must.
  price = other.price_on(from)
  if @price_on(from) != price { @put(Change { from, price }) }
}

// Returns the first change after this day that isn't just the same price listed again.
pub fn History.next_new_price(self, day: Date) -> Change? {
  price = @price_on(day)
  @changes.first_where(change => change.from > day and change.price != price)
}

// Drops the changes that had been replaced by this day.
pub fn History.forget_before(edit self, day: Date) {
  claim every later: Date {
    if later >= day { @price_on(later) == (old self).price_on(later) }
  }

  current = copy @change_on(day) else return
  @changes.retain(change => change.from >= current.from)
}
