// What some edits, or a choice of suppliers, would do, worked out before it's saved.
import time { Date }
import ./costs { Costs }
import ./customers { Customer }
import ./days { is_before }
import ./deck { Deck }
import ./digits { Digits }
import ./edits { Edit }
import ./losses { Loss }
import ./quotes
import ./ranges { Range }
import ./register { Register }
import ./last_prices { Covered }
import ./routing { Choice, Supplier }
import ./shifts { Shift }
import ./unrouted { Unrouted }

// A loss that the edits would open or deepen.
pub data NewLoss { customer: Text, loss: Loss }

// A range that they would leave sold with no route, on some day when it wasn't.
pub data NewUnrouted { customer: Text, stretch: Unrouted }

// `early` is an increase that would come inside the customer's notice period.
pub data Impact {
  shifts: List<Shift> = [],
  early: Shift? = none,
  new_losses: List<NewLoss> = [],
  new_unrouted: List<NewUnrouted> = [],
}

pub fn assess(register: Register, id: Int, changes: [Edit], today: Date) -> Impact {
  // The preview lists the shifts of this list's own deck, with the last prices that a save is
  // judged by.
  claim if register.deck(id) is some(deck) {
    if shifts.find(
      deck,
      register.customer(id)?.covered_prices else Covered {},
      changes,
    ) returns all {
      result.shifts == all
    }
  }

  // It warns of an early increase just if there's one, which is when `Register.revise` refuses.
  claim every customer in register.customers {
    if customer.id == id {
      (result.early is not none) == (any shift in result.shifts {
        shift.is_increase()
          and time.days_between(today, shift.span.from) < customer.terms.notice_days
      })
    }
  }

  claim if register.customer(id) is none { result.early is none }

  deck = register.deck(id) else return Impact {}

  // Only a customer is owed notice, so a supplier has no covered prices.
  found = shifts.find(deck, register.customer(id)?.covered_prices else Covered {}, changes)
  if found.is_empty() { return Impact {} }

  revised = edits.applied(deck, changes)
  scopes = changes.map(change => change.prefix())
  if register.customer(id) is some(customer) {
    used = register.suppliers_of(customer)
    new_costs = Costs(used, ranges.listed_under(scopes, ranges.listed_in(Deck {}, used)), today)
    touched = ranges.listed_under(scopes, ranges.listed_in(revised, used))
    return Impact {
      early: shifts.early_increase(found, customer.terms.first_allowed(today)),
      new_losses: new_losses(customer, used, revised, new_costs, touched),
      new_unrouted: new_unrouted(customer, used, revised, new_costs, touched),
      shifts: found,
    }
  }

  suppliers = register.suppliers.map(it => if it.id == id {
    Supplier { id, name: it.name, deck: revised }
  } else {
    it
  })

  users = register.customers.filter(it => (it.choice else [id]).has(id))
  new_costs = costs.by_choice(users, suppliers, today, scopes: scopes)
  var impact = Impact { shifts: found }
  for user in users {
    used = register.suppliers_of(user)
    own_costs = new_costs[user.choice]
    touched = ranges.listed_under(scopes, ranges.listed_in(user.deck, own_costs.suppliers))
    impact.new_losses.append(new_losses(user, used, user.deck, own_costs, touched))
    impact.new_unrouted.append(new_unrouted(user, used, user.deck, own_costs, touched))
  }

  impact
}

pub fn assess_choice(register: Register, id: Int, choice: Choice, today: Date) -> Impact {
  customer = register.customer(id) else return Impact {}
  (before, after) = (register.suppliers_of(customer), routing.used(register.suppliers, choice))

  // A supplier that's dropped may have carried just part of a range, so its prefixes are tried too.
  touched = ranges.listed_in(customer.deck, before + after)
  new_costs = Costs(after, touched, today)

  // Each range is then reported once, as Losses will divide them.
  listed = ranges.listed_in(customer.deck, after)
  var losses_by_range = Map<(Digits, Date), NewLoss>()
  for it in new_losses(customer, before, customer.deck, new_costs, touched) {
    loss = Loss { ..it.loss, range: widened(it.loss.range, listed) }
    _ = losses_by_range.get_or_insert((loss.range.prefix, loss.span.from), NewLoss { ..it, loss })
  }

  var unrouted_by_range = Map<(Digits, Date), NewUnrouted>()
  for it in new_unrouted(customer, before, customer.deck, new_costs, touched) {
    stretch = Unrouted { ..it.stretch, range: widened(it.stretch.range, listed) }
    _ = unrouted_by_range.get_or_insert((stretch.range.prefix, stretch.span.from), NewUnrouted {
      ..it,
      stretch,
    })
  }

  Impact { new_losses: losses_by_range.values(), new_unrouted: unrouted_by_range.values() }
}

// Returns the range that `listed` has around this one, with the same example.
fn widened(range: Range, listed: Set<Digits>) -> Range {
  for size in reverse 1..=range.prefix.size {
    if listed.has(range.prefix[..size]) { return Range { ..range, prefix: range.prefix[..size] } }
  }

  panic("a range that's sold is inside one of the customer's prefixes")
}

// `touched` has the prefixes whose ranges may have changed.
fn new_losses(
  customer: Customer,
  suppliers: [Supplier],
  new_deck: Deck,
  new_costs: Costs,
  touched: Set<Digits>,
) -> List<NewLoss> {
  shortfalls = new_costs.shortfalls(new_deck, touched)
  var found = List<NewLoss>()
  for range in ranges.split_only(Set.of(shortfalls.keys()), touched) {
    for loss in losses.in_range(range, shortfalls[range.prefix]) {
      if was_better(loss, customer.deck, suppliers) {
        found.push(NewLoss { customer: customer.name, loss })
      }
    }
  }

  found
}

fn new_unrouted(
  customer: Customer,
  suppliers: [Supplier],
  new_deck: Deck,
  new_costs: Costs,
  touched: Set<Digits>,
) -> List<NewUnrouted> {
  doubtful = ranges.split_only(new_costs.not_always_carried(touched), touched)
  unrouted.in_ranges(doubtful, new_deck, new_costs.suppliers, new_costs.since)
    .filter(stretch => {
      quotes.timeline(customer.deck, suppliers, stretch.range.example, stretch.span.from).any(
        period => is_before(period.span.from, stretch.span.until) and not period.quote.is_unrouted()
      )
    })
    .map(stretch => NewUnrouted { customer: customer.name, stretch })
}

// On at least one of the loss's days, these decks lose less than it does, or nothing.
fn was_better(loss: Loss, deck: Deck, suppliers: [Supplier]) -> Bool {
  quotes.timeline(deck, suppliers, loss.range.example, loss.span.from).any(period => {
    is_before(period.span.from, loss.span.until)
      and (period.quote.margin() else 0) > -loss.per_minute()
  })
}
