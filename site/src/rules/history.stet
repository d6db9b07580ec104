// What one prefix has cost, and will cost, over time.
import json { Json }
import time { Date }
import ./days { is_before }
import ./prices { Price }

// What a prefix that's in force does to its numbers.
pub type Charge = priced(Price) | blocked

pub fn Charge.price(self) -> Price? {
  claim every price: Price { (result == price) == (self == :priced(price)) }

  if self is :priced(price) { price } else { none }
}

// From this day on, the prefix has this price, or is blocked. With no charge, it's deleted.
pub data Change { from: Date, charge: Charge? }

pub fn Change.price(self) -> Price? { @charge?.price() }

// A change is stored as it was before there were blocks, with a flag that only a block writes. The
// browser has little room.
pub data StoredChange { from: Date, price: Price?, is_blocked: Bool = false }
  where price is none or not is_blocked

pub StoredChange is Json { omits_defaults = true }

pub Change is StandIn {
  fn stand_in(self) -> StoredChange {
    StoredChange { from: @from, price: @price(), is_blocked: @charge == :blocked }
  }

  fn from_stand_in(take stored: StoredChange) -> Change? {
    Change { from: stored.from, charge: stored_charge(stored.price, stored.is_blocked) }
  }
}

pub fn stored_charge(price: Price?, is_blocked: Bool) -> Charge? {
  if is_blocked { :blocked } else { :priced(try price) }
}

pub type History { pub readonly changes: List<Change> }
  // The changes are in order of date, and no day has two.
  // allow(slow-guard): One prefix changes price a few times a month at most.
  claim every later in 0..@changes.size {
    every earlier in 0..later { @changes[earlier].from < @changes[later].from }
  }

pub History is Json

pub fn History.new() -> History { History { changes: [] } }

// Returns the change that's in force on a day, which is the latest one that has begun.
pub fn History.change_on(self, day: Date) -> Change? {
  claim match result {
    some(found) => @changes.has(found)
      and found.from <= day
      and every other in @changes { other.from <= found.from or other.from > day }
    none => every other in @changes { other.from > day }
  }

  @changes.last_where(change => change.from <= day)
}

pub fn History.charge_on(self, day: Date) -> Charge? { (try @change_on(day)).charge }

// Returns the first day after this one on which the price may be different.
pub fn History.next_change(self, day: Date) -> Date? {
  claim is_before(day, result)
  claim every later: Date {
    if day <= later and is_before(later, result) { @change_on(later) == @change_on(day) }
  }

  (try @changes.first_where(change => change.from > day)).from
}

// What's in force on a day once a change is recorded, given what `was`. The change lasts from its
// own day until the next one that was already there.
pub spec fn overlaid(was: Change?, change: Change, day: Date) -> Change? {
  is_outlasted = was is some(later) and later.from > change.from
  if day < change.from or is_outlasted { was } else { some(change) }
}

// Records a change, in place of any that begins on the same day.
pub fn History.put(edit self, change: Change) {
  claim @change_on(change.from) == change
  claim every day: Date {
    @change_on(day) == overlaid((old self).change_on(day), change, day)
  }

  // No other entry is lost, and none is made up.
  claim every other in old @changes { other.from == change.from or @changes.has(other) }
  claim every other in @changes { other == change or (old @changes).has(other) }

  at = @changes.find_where(other => other.from >= change.from) else @changes.size
  if at < @changes.size and @changes[at].from == change.from {
    @changes[at] = change
  } else {
    @changes.insert(at, change)
  }
}

// Forgets the change that begins on this day, as if it had never been entered.
pub fn History.erase(edit self, from: Date) {
  claim every change: Change {
    @changes.has(change) == (change.from != from and (old @changes).has(change))
  }

  claim every day: Date {
    if day < from { @change_on(day) == (old self).change_on(day) }
  }

  @changes.retain(change => change.from != from)
}

// Ends the price or the block on this day for good, so any change that was to come later is
// dropped.
pub fn History.end(edit self, from: Date) {
  claim every day: Date {
    @charge_on(day) == if day < from { (old self).charge_on(day) } else { none }
  }

  @changes.retain(change => change.from < from)
  if @changes.last() is some(last) and last.charge is not none {
    @changes.push(Change { from, charge: none })
  }
}

// From this day on, has just the other history's prices and blocks, in place of any that were
// recorded.
pub fn History.follow(edit self, other: History, from: Date) {
  claim every day: Date {
    if day < from {
      @change_on(day) == (old self).change_on(day)
    } else {
      @charge_on(day) == other.charge_on(day)
    }
  }

  @changes.retain(change => change.from < from)
  @changes.extend(other.changes.filter(change => change.from >= from))

  // Suppliers repeat their old rows in every list, so those only take up an entry if they must.
  charge = other.charge_on(from)
  if @charge_on(from) != charge { @put(Change { from, charge }) }
}

// Returns the first change after this day that isn't just the same price or block listed again.
pub fn History.next_new_charge(self, day: Date) -> Change? {
  charge = @charge_on(day)
  @changes.first_where(change => change.from > day and change.charge != charge)
}

// Drops the changes that had been replaced by this day.
pub fn History.forget_before(edit self, day: Date) {
  claim every later: Date {
    if later >= day { @charge_on(later) == (old self).charge_on(later) }
  }

  current = copy @change_on(day) else return
  @changes.retain(change => change.from >= current.from)
}
