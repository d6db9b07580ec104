// What some edits, or a choice of suppliers, would do, worked out before it's saved.
import time { Date }
import ./costs { Costs }
import ./customers { Customer }
import ./days { Span, is_before }
import ./deck { Deck }
import ./digits { Digits }
import ./edits { Edit }
import ./last_prices { Covered }
import ./losses
import ./prices { Price }
import ./quotes { Quote }
import ./ranges { Range }
import ./register { Register }
import ./routing { Choice, Supplier }
import ./shifts { Shift }
import ./unrouted

// Days on which a change would leave a customer's range losing money, or sold with no route.
pub data Harm { customer: Text, range: Range, span: Span, kind: HarmKind }
pub type HarmKind = loss(sell: Price, cost: Price) | unrouted

// `early` is an increase that would come inside the customer's notice period.
pub data Impact {
  shifts: List<Shift> = [],
  early: Shift? = none,
  new_losses: List<Harm> = [],
  new_unrouted: List<Harm> = [],
}

pub fn assess(register: Register, id: Int, changes: [Edit], today: Date) -> Impact {
  // The preview lists the shifts of this list's own deck, with the last prices that a save is
  // judged by.
  claim if register.deck(id) is some(deck) {
    if shifts.find(
      deck,
      register.customer(id)?.covered_prices else Covered {},
      changes,
    ) returns all {
      result.shifts == all
    }
  }

  // It warns of an early increase just if there's one, which is when `Register.revise` refuses.
  claim every customer in register.customers {
    if customer.id == id {
      (result.early is not none) == (any shift in result.shifts {
        shift.is_increase()
          and time.days_between(today, shift.span.from) < customer.terms.notice_days
      })
    }
  }

  claim if register.customer(id) is none { result.early is none }

  deck = register.deck(id) else return Impact {}

  // Only a customer is owed notice, so a supplier has no covered prices.
  found = shifts.find(deck, register.customer(id)?.covered_prices else Covered {}, changes)
  if found.is_empty() { return Impact {} }

  early = if register.customer(id) is some(customer) {
    shifts.early_increase(found, customer.terms.first_allowed(today))
  } else {
    none
  }

  // A customer's list affects just that customer, and a supplier's each one that uses it.
  revised = edits.applied(deck, changes)
  supplier = register.supplier(id)
  affected = register.customers.filter(
    it => it.id == id or (supplier is some(edited) and routing.is_used(edited, it.choice))
  )
  new_suppliers: [Supplier] = if supplier is none {
    register.suppliers
  } else {
    register.suppliers.map(it => if it.id == id {
      Supplier { id, name: it.name, deck: revised }
    } else {
      it
    })
  }

  scopes = changes.map(change => change.prefix())
  by_choice = costs.by_choice(affected, new_suppliers, today, scopes: scopes)
  var impact = Impact { shifts: found, early }
  for customer in affected {
    before = Before { customer, suppliers: register.suppliers_of(customer) }
    new_deck = if customer.id == id { revised } else { customer.deck }
    new_costs = by_choice[customer.choice]
    touched = ranges.listed_under(scopes, ranges.listed_in(new_deck, new_costs.suppliers))
    impact.new_losses.append(new_losses(before, new_deck, new_costs, touched))
    impact.new_unrouted.append(new_unrouted(before, new_deck, new_costs, touched))
  }

  impact
}

pub fn assess_choice(register: Register, id: Int, choice: Choice, today: Date) -> Impact {
  customer = register.customer(id) else return Impact {}
  before = Before { customer, suppliers: register.suppliers_of(customer) }
  new_suppliers = routing.used(register.suppliers, choice)

  // A supplier that's dropped may have carried just part of a range, so its prefixes are tried too.
  touched = ranges.listed_in(customer.deck, before.suppliers + new_suppliers)
  new_costs = Costs(new_suppliers, touched, today)

  // Each range is then reported once, as Losses will divide them.
  listed = ranges.listed_in(customer.deck, new_suppliers)
  Impact {
    new_losses: merged(new_losses(before, customer.deck, new_costs, touched), listed),
    new_unrouted: merged(new_unrouted(before, customer.deck, new_costs, touched), listed),
  }
}

// Widens each one's range to that of `listed`, and keeps the first for each range and starting day.
fn merged(harms: [Harm], listed: Set<Digits>) -> List<Harm> {
  var by_range = Map<(Digits, Date), Harm>()
  for harm in harms {
    range = widened(harm.range, listed)
    _ = by_range.get_or_insert((range.prefix, harm.span.from), Harm { ..harm, range })
  }

  by_range.values()
}

// Returns the range that `listed` has around this one, with the same example.
fn widened(range: Range, listed: Set<Digits>) -> Range {
  for size in reverse 1..=range.prefix.size {
    if listed.has(range.prefix[..size]) { return Range { ..range, prefix: range.prefix[..size] } }
  }

  panic("a range that's sold is inside one of the customer's prefixes")
}

// A customer, and the suppliers that it uses, as they are before the change.
data Before { customer: read Customer, suppliers: List<Supplier> }

// On at least one of these days, the range had a quote that `is_better`.
fn Before.was_ever(self, range: Range, span: Span, is_better: fn(Quote) -> Bool) -> Bool {
  quotes.timeline(@customer.deck, @suppliers, range.example, span.from)
    .any(period => is_before(period.span.from, span.until) and is_better(period.quote))
}

// Returns the losses that the change opens or deepens. `touched` has the prefixes whose ranges may
// have changed.
fn new_losses(
  before: Before,
  new_deck: Deck,
  new_costs: Costs,
  touched: Set<Digits>,
) -> List<Harm> {
  shortfalls = new_costs.shortfalls(new_deck, touched)
  var found = List<Harm>()
  for range in ranges.split_only(Set.of(shortfalls.keys()), touched) {
    for loss in losses.in_range(range, shortfalls[range.prefix]) {
      if before.was_ever(range, loss.span, quote => (quote.margin() else 0) > -loss.per_minute()) {
        kind = HarmKind.loss(loss.sell.price, loss.route.rate.price)
        found.push(Harm { customer: before.customer.name, range, span: loss.span, kind })
      }
    }
  }

  found
}

// Returns the ranges that it leaves sold with no route, on some day when they weren't.
fn new_unrouted(
  before: Before,
  new_deck: Deck,
  new_costs: Costs,
  touched: Set<Digits>,
) -> List<Harm> {
  doubtful = ranges.split_only(new_costs.not_always_carried(touched), touched)
  unrouted.in_ranges(doubtful, new_deck, new_costs.suppliers, new_costs.since)
    .filter(it => before.was_ever(it.range, it.span, quote => not quote.is_unrouted()))
    .map(it => Harm {
      customer: before.customer.name,
      range: it.range,
      span: it.span,
      kind: :unrouted,
    })
}
