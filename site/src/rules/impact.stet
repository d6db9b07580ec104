// What some edits would do, worked out before they're made.
import time { Date }
import ./costs { Costs }
import ./customers { Customer }
import ./days { is_before }
import ./deck { Deck }
import ./digits { Digits }
import ./edits { Edit, Shift }
import ./losses { Loss }
import ./quotes
import ./ranges
import ./register { Register }
import ./routing { Supplier }

// A loss that the edits would open or deepen.
pub data NewLoss { customer: Text, loss: Loss }

// `early` is an increase that would come inside the customer's notice period.
pub data Impact { shifts: List<Shift> = [], early: Shift? = none, new_losses: List<NewLoss> = [] }

pub fn assess(register: Register, id: Int, changes: [Edit], today: Date) -> Impact {
  // The preview lists the shifts of this list's own deck.
  claim if register.deck(id) is some(deck) {
    if edits.shifts(deck, changes) returns found { result.shifts == found }
  }

  // It warns of an early increase just if there's one, which is when `Register.revise` refuses.
  claim every customer in register.customers {
    if customer.id == id {
      (result.early is not none) == any shift in result.shifts {
        shift.is_increase()
          and time.days_between(today, shift.span.from) < customer.terms.notice_days
      }
    }
  }

  claim if register.customer(id) is none { result.early is none }

  deck = register.deck(id) else return Impact {}
  shifts = edits.shifts(deck, changes)
  if shifts.is_empty() { return Impact {} }

  revised = edits.applied(deck, changes)
  scopes = changes.map(change => change.prefix())
  if register.customer(id) is some(customer) {
    used = register.suppliers_of(customer)
    new_costs = Costs(used, ranges.listed_under(scopes, ranges.listed_in(Deck {}, used)), today)
    return Impact {
      early: customer.early_increase(shifts, today),
      new_losses: new_losses(customer, used, revised, new_costs, scopes),
      shifts,
    }
  }

  suppliers = register.suppliers.map(it => if it.id == id {
    Supplier { id, name: it.name, deck: revised }
  } else {
    it
  })

  users = register.customers.filter(it => (it.choice else [id]).has(id))
  new_costs = costs.by_choice(users, suppliers, today, scopes: scopes)
  Impact {
    shifts,
    new_losses: users.flat_map(
      it => new_losses(it, register.suppliers_of(it), it.deck, new_costs[it.choice], scopes)
    ),
  }
}

// `scopes` are the prefixes that were edited.
fn new_losses(
  customer: Customer,
  suppliers: [Supplier],
  new_deck: Deck,
  new_costs: Costs,
  scopes: [Digits],
) -> List<NewLoss> {
  touched = ranges.listed_under(scopes, ranges.listed_in(new_deck, new_costs.suppliers))
  shortfalls = new_costs.shortfalls(new_deck, touched)
  var found = List<NewLoss>()
  for range in ranges.split_only(Set.of(shortfalls.keys()), touched) {
    for loss in losses.in_range(range, shortfalls[range.prefix]) {
      if was_better(loss, customer.deck, suppliers) {
        found.push(NewLoss { customer: customer.name, loss })
      }
    }
  }

  found
}

// On at least one of the loss's days, these decks lose less than it does, or nothing.
fn was_better(loss: Loss, deck: Deck, suppliers: [Supplier]) -> Bool {
  quotes.timeline(deck, suppliers, loss.range.example, loss.span.from).any(period => {
    is_before(period.span.from, loss.span.until)
      and (period.quote.margin() else 0) > -loss.per_minute()
  })
}
