// A customer, and the notice that it's owed before a price goes up.
import json { Json }
import time { Date }
import ./deck { Deck, Line, same_rate }
import ./digits { Digits, FullNumber }
import ./edits { Edit }
import ./history { History }
import ./last_prices { Covered, Save, entry_for, is_lower, last_price }
import ./prices { Markup, Price }
import ./ranges
import ./refusals { Refusal }
import ./routing { Choice }
import ./shifts { Shift }

part older_registers
part proofs/customers

pub type NoticeDays = Int where 0 <= it <= 3650, "must be from 0 to 3650"

// `markup` is the percentage over cost at which new rates are proposed.
pub data Terms { notice_days: NoticeDays = 7, markup: Markup = 10 }

// New rates and blocks that the customer was told of.
pub data Notice { given_on: Date, lines: List<Line> }

pub data Customer {
  key id: Int,
  name: Text,
  terms: Terms = Terms {},
  choice: Choice = none,
  deck: Deck = Deck {},
  notices: List<Notice> = [],
  covered_prices: Covered = Covered {},
  // Only older_registers.stet uses these two.
  older_covered: List<OlderCovered> = [],
  is_upgraded: Bool = false,
}

// With seven days' notice given on the 1st, an increase may start on the 8th.
pub fn Terms.first_allowed(self, notice_day: Date) -> Date {
  claim time.days_between(notice_day, result) == @notice_days

  notice_day.plus_days(@notice_days) else panic("the notice would end after the year 9999")
}

// No call has a covered price that it never had, and none that's now blocked has lost today's.
pub spec fn Customer.keeps_last_prices(self, earlier: Customer, today: Date) -> Bool {
  every number: Digits {
    last_prices.are_its_own(
      @covered_prices.history_of(number),
      earlier.covered_prices.history_of(number),
      earlier.deck,
      number,
    )
      and last_prices.is_held(
        @covered_prices.history_of(number),
        earlier.deck,
        @deck,
        number,
        today,
      )
  }
}

// Each call that none of the lines matches has just the covered prices that it had.
pub spec fn Customer.keeps_unmatched(self, earlier: Customer, lines: [Line]) -> Bool {
  every number: Digits {
    (any line in lines { number.starts_with(line.prefix) })
      or @covered_prices.history_of(number).changes
        == earlier.covered_prices.history_of(number).changes
  }
}

// This is the earlier customer, with these lines in its deck and in a notice that's dated today.
// Only a block can cover up a price.
pub spec fn Customer.is_notified(self, earlier: Customer, lines: [Line], today: Date) -> Bool {
  (@id, @name, @terms, @choice) == (earlier.id, earlier.name, earlier.terms, earlier.choice)
    and (@covered_prices == earlier.covered_prices or any line in lines { line.charge == :blocked })
    and @deck.adds(lines, earlier.deck)
    and @notices.last() is some(notice)
    and notice.given_on == today
    and notice.lines == lines
    and @notices[..@notices.size - 1] == earlier.notices
}

// The lines would do more to some call than block it, before a notice given today would end.
pub spec fn Customer.is_repriced_early(self, lines: [Line], today: Date) -> Bool {
  any after: Deck, number: Digits, day: Date {
    after.adds(lines, @deck)
      and time.days_between(today, day) < @terms.notice_days
      and not after.blocks(number, day)
      and after.charge(number, day) != @deck.charge(number, day)
  }
}

// Puts proposed rates and blocks into the customer's deck. They may have been proposed on an
// earlier day, or under other terms, so their dates are checked again. A block needs no notice, and
// nor do the lines that end it or keep a narrower range out of it.
pub fn Customer.give_notice(edit self, lines: [Line], today: Date) {
  spec has_block = any line in lines { line.charge == :blocked }
  spec is_early = any line in lines { time.days_between(today, line.from) < old @terms.notice_days }
  spec is_backdated = any line in lines { line.from < today }

  claim if not has_block { fails == is_early }
  claim if has_block and fails { is_backdated or (old self).is_repriced_early(lines, today) }
  claim if is_backdated { fails }
  claim if fails { identical(self, old self) }

  // The deck gets just the lines that the customer is told of, and nothing else of its changes.
  claim if succeeds { @is_notified(old self, lines, today) }

  claim if succeeds and has_block { @keeps_last_prices(old self, today) }
  claim @keeps_unmatched(old self, lines)

  // No call's past changes. Without a block, nor does anything else until the notice ends.
  claim every number: Digits, day: Date {
    if day < today or (not has_block and time.days_between(today, day) < @terms.notice_days) {
      @deck.rate(number, day) == (old @deck).rate(number, day)
    }
  }

  // Whatever the lines are, a call that isn't blocked costs nothing different until then.
  claim every number: FullNumber, day: Date {
    if time.days_between(today, day) < @terms.notice_days and not @deck.blocks(number, day) {
      @deck.charge(number, day) == (old @deck).charge(number, day)
    }
  }

  first_allowed = @terms.first_allowed(today)
  var revised = copy @deck
  for line in lines {
    invariant every prefix: Text, day: Date {
      if every other in lines { day < other.from } {
        revised.charge_of(prefix, day) == @deck.charge_of(prefix, day)
      }
    }

    invariant every prefix: Text {
      identical(revised.listings.get(prefix), @deck.listings.get(prefix))
        or any other in lines { other.prefix == prefix }
    }

    revised.put(line)
  }

  if lines.any(line => line.charge == :blocked) {
    changes = lines.map(line => Edit.put(line))

    // This only asks which charges change, so the last prices, and what's covered, don't matter.
    found = shifts.find(@deck, Covered {}, changes)
    proof are_its_shifts(found, @deck, lines, changes, revised)
    if found.first_where(it => it.reprices() and it.span.from < first_allowed) is some(shift) {
      proof is_early_price(self, lines, revised, shift, today)
      fail Refusal.too_soon(first_allowed)
    }

    if lines.any(line => line.from < today) { fail Refusal.backdated }
    prove every at, line in lines { changes[at].prefix() == line.prefix }
    @covered_prices =
      @covered_prices.after_save(@deck, revised, Save { changes, today, first_allowed })
  } else if lines.any(line => line.from < first_allowed) {
    fail Refusal.too_soon(first_allowed)
  }

  prove every number: FullNumber, day: Date {
    if day < first_allowed and not revised.blocks(number, day) {
      revised.charge(number, day) == @deck.charge(number, day)
    }
  }

  prove every number: Digits, day: Date {
    if every line in lines { day < line.from } {
      revised.longest_match(number, day) == @deck.longest_match(number, day)
    }
  }

  @deck = revised
  @notices.push(Notice { given_on: today, lines })
}

// Drops the prices that had ended by this day. It takes two steps to keep the last prices right.
pub fn Customer.forget_before(edit self, day: Date) {
  claim @deck.agrees_from(day, old @deck) and @id == old @id

  // First, the prefixes around and inside a blocked range keep their past, since that's where the
  // list shows its last price.
  whole = copy @deck
  @deck.forget_before(day, keeping: whole.blocked_from(day))

  // That leaves a patchy past, which could give some other range a wrong last price: that of a
  // broader prefix that was kept, or a covered one that a forgotten price had replaced.
  @covered_prices = @covered_prices.after_forgetting(whole, @deck, day)
}
