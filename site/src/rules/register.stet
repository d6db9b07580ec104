// Everything that the analyst keeps. Other files can only change it through the functions here.
import json { Json }
import time { Date }
import unicode
import ./customers { Customer, Terms }
import ./deck { Deck, Line }
import ./digits { Digits, FullNumber }
import ./edits { Edit }
import ./last_prices { Save }
import ./refusals { Refusal }
import ./routing { Choice, Supplier }
import ./shifts { Shift }

part proofs/register

pub type Register {
  pub readonly suppliers: List<Supplier>,
  pub readonly customers: List<Customer>,
  next_id: Int,
}
  // Each list has an id of its own, even in a backup that was edited by hand.
  claim every supplier in @suppliers { supplier.id < @next_id }
  claim every customer in @customers { customer.id < @next_id }
  // allow(slow-guard): A carrier has hundreds of suppliers and customers at most.
  claim every i, first in @suppliers {
    every j, second in @suppliers { i == j or first.id != second.id }
  }
  // allow(slow-guard): As above.
  claim every i, first in @customers {
    every j, second in @customers { i == j or first.id != second.id }
  }
  // allow(slow-guard): As above.
  claim every supplier in @suppliers {
    every customer in @customers { supplier.id != customer.id }
  }
  // Only these three change a list's rates, and each has its own claims. After any other method,
  // even one that's added later, each list has the rates that it had, or is new and empty.
  claim every method except [revise, give_notice, forget_before] { @keeps_rates_of(old self) }

pub Register is Json

pub spec fn Register.keeps_rates_of(self, earlier: Register) -> Bool {
  (every supplier in @suppliers {
    (supplier.id >= earlier.next_id and supplier.deck.listings.is_empty())
      or any before in earlier.suppliers {
        before.id == supplier.id and identical(before.deck, supplier.deck)
      }
  })
    and every customer in @customers {
      (customer.id >= earlier.next_id and customer.deck.listings.is_empty())
        or any before in earlier.customers {
          before.id == customer.id and identical(before.deck, customer.deck)
        }
    }
}

// Each list that's `stored` is still here as it is, unless that's just how it was `shown`.
pub fn Register.keeps_unseen(self, stored: Register, shown: Register) -> Bool {
  stored.suppliers.all(it => shown.supplier(it.id) == it or @supplier(it.id) == it)
    and stored.customers.all(it => shown.customer(it.id) == it or @customer(it.id) == it)
}

pub fn Register.new() -> Register { Register { suppliers: [], customers: [], next_id: 1 } }

// Reads a saved register or a backup, which an earlier release may have written.
pub fn Register.read(text: Str) -> Register? {
  // Upgrading it changes no list's rates.
  claim if result is some(upgraded) {
    json.try_decode<Register>(text) is some(stored) and upgraded.keeps_rates_of(stored)
  }

  var found = try json.try_decode<Register>(text)
  for edit customer in found.customers { customer.upgrade() }
  found
}

pub fn Register.customer(self, id: Int) -> read Customer? {
  claim every customer in @customers { (customer.id == id) == identical(result, some(customer)) }
  claim if result is some(found) {
    any customer in @customers { identical(customer, found) }
  }

  @customers.first_where(it => it.id == id)
}

pub fn Register.supplier(self, id: Int) -> read Supplier? {
  @suppliers.first_where(it => it.id == id)
}

pub fn Register.suppliers_of(self, customer: Customer) -> List<Supplier> {
  routing.used(@suppliers, customer.choice)
}

pub fn Register.deck(self, id: Int) -> read Deck? {
  claim every customer in @customers { customer.id != id or identical(result, some(customer.deck)) }
  claim every supplier in @suppliers { supplier.id != id or identical(result, some(supplier.deck)) }
  claim result is none or @customers.any(it => it.id == id) or @suppliers.any(it => it.id == id)

  if @customer(id) is some(found) { return found.deck }
  (try @supplier(id)).deck
}

// Adds a supplier, or renames the one that has this id. Returns its id.
pub fn Register.save_supplier(edit self, id: Int?, name: Str) -> Int {
  clean = checked_name(name, @suppliers.filter_map(it => if it.id != id { it.name } else { none }))
  if id is some(known) {
    edit supplier = @suppliers.first_where(it => it.id == known) else fail Refusal.gone
    supplier.name = clean
    return known
  }

  @suppliers.push(Supplier { id: @next_id, name: clean })
  @next_id += 1
  @next_id - 1
}

// Adds a customer, or changes the one that has this id. Returns its id.
pub fn Register.save_customer(edit self, id: Int?, name: Str, terms: Terms) -> Int {
  clean = checked_name(name, @customers.filter_map(it => if it.id != id { it.name } else { none }))
  if id is some(known) {
    edit customer = @customers.first_where(it => it.id == known) else fail Refusal.gone
    (customer.name, customer.terms) = (clean, terms)
    return known
  }

  @customers.push(Customer { id: @next_id, name: clean, terms })
  @next_id += 1
  @next_id - 1
}

pub fn Register.choose_suppliers(edit self, id: Int, choice: Choice) {
  // It's refused just if the customer has gone, or the choice names no supplier that's there.
  claim succeeds
    == ((any customer in old @customers { customer.id == id })
      and if choice is some(ids) {
        any supplier in old @suppliers { ids.has(supplier.id) }
      })

  claim if fails { identical(self, old self) }
  claim @changes_only(id, old self) and identical(@suppliers, old @suppliers)
  claim every at, before in old @customers {
    if succeeds and before.id == id { identical(@customers[at], Customer { ..before, choice }) }
  }

  names_none = choice is some(ids) and not @suppliers.any(it => ids.has(it.id))
  edit customer = @customers.first_where(it => it.id == id) else fail Refusal.gone
  if names_none { fail Refusal.no_supplier }
  customer.choice = choice
}

// A company may be both a supplier and a customer, so a name is compared only with its own side's.
fn checked_name(name: Str, others: [Text]) -> Text {
  clean = unicode.trim(name)
  if clean.is_empty() { fail Refusal.no_name }
  if others.any(other => unicode.name_key(other) == unicode.name_key(clean)) {
    fail Refusal.name_taken
  }

  clean
}

pub fn Register.remove(edit self, id: Int) {
  claim identical(@suppliers, (old @suppliers).filter(it => it.id != id))
  claim identical(@customers, (old @customers).filter(it => it.id != id))

  @suppliers.retain(it => it.id != id)
  @customers.retain(it => it.id != id)
}

// Every list is where it was, and those with other ids are untouched.
pub spec fn Register.changes_only(self, id: Int, earlier: Register) -> Bool {
  @suppliers.size == earlier.suppliers.size
    and @customers.size == earlier.customers.size
    and (every at, before in earlier.suppliers {
      before.id == id or identical(@suppliers[at], before)
    })
    and (every at, before in earlier.customers {
      before.id == id or identical(@customers[at], before)
    })
}

// The call now has a higher price than it had, or than it last had if it had been deleted or
// blocked.
pub spec fn costs_more(before: Customer, after: Deck, number: Digits, day: Date) -> Bool {
  after.price(number, day) is some(now)
    and before.covered_prices.last_price(before.deck, number, day) is some(was)
    and was < now
}

// The edits would make some call cost the customer more, before a notice given today would end.
pub spec fn raises_early(customer: Customer, changes: [Edit], today: Date) -> Bool {
  any number: Digits, day: Date {
    time.days_between(today, day) < customer.terms.notice_days
      and costs_more(customer, edits.applied(customer.deck, changes), number, day)
  }
}

// Edits a deck by hand. An increase inside a customer's notice period is refused, unless the
// analyst is only recording one that the customer `was_told` of in good time.
pub fn Register.revise(edit self, id: Int, changes: [Edit], today: Date, was_told: Bool) {
  claim if fails { identical(self, old self) }
  claim @changes_only(id, old self)

  // The list that has this id gets the edits, and keeps its name, its terms, its suppliers and its
  // notices.
  claim every at, before in old @suppliers {
    if before.id == id {
      succeeds
        and @suppliers[at] == Supplier { ..before, deck: edits.applied(before.deck, changes) }
    }
  }

  claim every at, before in old @customers {
    if succeeds and before.id == id {
      @customers[at] == Customer {
        ..before,
        deck: edits.applied(before.deck, changes),
        covered_prices: @customers[at].covered_prices,
      }
    }
  }

  claim (fails :gone) == (old @deck(id) is none)

  // Unless the customer was told, no call of its costs more until a notice given today would end.
  claim every at, before in old @customers {
    every number: FullNumber, day: Date {
      if not was_told and time.days_between(today, day) < before.terms.notice_days {
        not costs_more(before, @customers[at].deck, number, day)
      }
    }
  }

  // A block takes no call's last price away, and gives it no other's. An erasure may say that the
  // price was a mistake.
  claim every at, before in old @customers {
    if succeeds and before.id == id and not changes.any(it => it is :erase(_, _)) {
      @customers[at].keeps_last_prices(before, today)
    }
  }

  // Whatever the edits are, a call that none of them matches keeps just its covered prices.
  claim every at, before in old @customers {
    @customers[at].covered_prices.keeps_unmatched(before.covered_prices, changes)
  }

  // An edit to a list that's there is refused only for such an increase.
  claim every before in old @customers {
    if fails and before.id == id { not was_told and raises_early(before, changes, today) }
  }

  if edit @suppliers.first_where(it => it.id == id) is some(supplier) {
    supplier.deck = edits.applied(supplier.deck, changes)
    return
  }

  edit customer = @customers.first_where(it => it.id == id) else fail Refusal.gone
  first_allowed = customer.terms.first_allowed(today)
  revised = edits.applied(customer.deck, changes)
  found = shifts.find(customer.deck, customer.covered_prices, changes)
  if not was_told {
    if shifts.early_increase(found, first_allowed) is not none {
      prove every shift in found {
        if shift.is_increase() {
          costs_more(customer, revised, shift.range.example, shift.span.from)
        }
      }

      fail Refusal.too_soon(first_allowed)
    }

    // A call that costs more has a new rate, so it would have been in one of those shifts.
    prove every number: FullNumber, day: Date {
      day >= first_allowed or not costs_more(customer, revised, number, day)
    } by {
      increase_is_seen(found, customer, revised, first_allowed, number, day)
    }
  }

  customer.covered_prices = customer.covered_prices.after_save(customer.deck, revised, Save {
    changes,
    today,
    first_allowed,
  })

  customer.deck = revised
}

pub fn Register.give_notice(edit self, id: Int, lines: [Line], today: Date) {
  spec has_block = any line in lines { line.charge == :blocked }
  spec is_backdated = any line in lines { line.from < today }

  // With no block, it's refused just if the customer has gone, or a line starts before its notice
  // ends.
  claim if not has_block {
    succeeds == any customer in old @customers {
      customer.id == id and every line in lines {
        time.days_between(today, line.from) >= customer.terms.notice_days
      }
    }
  }

  // With one, a line may start from today on, unless it changes a price before the notice ends.
  claim if succeeds {
    not is_backdated and any customer in old @customers { customer.id == id }
  }

  claim every before in old @customers {
    if has_block and fails and before.id == id {
      is_backdated or before.is_repriced_early(lines, today)
    }
  }

  claim if fails { identical(self, old self) }
  claim @changes_only(id, old self) and identical(@suppliers, old @suppliers)

  // The customer's deck gets the lines, and the notice that's saved has the same ones.
  claim every at, before in old @customers {
    if succeeds and before.id == id { @customers[at].is_notified(before, lines, today) }
  }

  claim every at, before in old @customers {
    if succeeds and has_block and before.id == id {
      @customers[at].keeps_last_prices(before, today)
    }
  }

  // A call that none of the lines matches keeps just its covered prices.
  claim every at, before in old @customers { @customers[at].keeps_unmatched(before, lines) }

  // No call's past changes. Without a block, nor does anything else until the notice ends.
  claim every at, before in old @customers {
    every number: Digits, day: Date {
      if day < today
          or (not has_block and time.days_between(today, day) < before.terms.notice_days) {
        @customers[at].deck.rate(number, day) == before.deck.rate(number, day)
      }
    }
  }

  // No call that isn't blocked costs any customer anything different until its notice ends.
  claim every at, before in old @customers {
    every number: FullNumber, day: Date {
      if time.days_between(today, day) < before.terms.notice_days
          and not @customers[at].deck.blocks(number, day) {
        @customers[at].deck.charge(number, day) == before.deck.charge(number, day)
      }
    }
  }

  edit customer = @customers.first_where(it => it.id == id) else fail Refusal.gone
  customer.give_notice(lines, today)
}

pub fn Register.forget_before(edit self, day: Date) {
  // Every list keeps all its prices from that day on.
  claim @suppliers.size == old @suppliers.size and @customers.size == old @customers.size
  claim every at, before in old @suppliers { @suppliers[at].deck.agrees_from(day, before.deck) }
  claim every at, before in old @customers { @customers[at].deck.agrees_from(day, before.deck) }

  for edit supplier in @suppliers { supplier.deck.forget_before(day) }
  for edit customer in @customers { customer.forget_before(day) }
}
