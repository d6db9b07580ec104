// What a call costs the carrier. Each supplier prices it by its own longest prefix, and the call
// goes to the cheapest of those that its customer uses.
import time { Date }
import ./days { earliest, is_before }
import ./deck { Deck, Rate }
import ./digits { Digits }

pub data Supplier { key id: Int, name: Text, deck: Deck = Deck {} }

// The ids of the suppliers that a customer uses, or `none` for all of them, later ones included. An
// id is never given out twice, so that of a removed supplier matches nothing.
pub type Choice = List<Int>?

pub fn is_used(supplier: Supplier, choice: Choice) -> Bool {
  (choice else return true).has(supplier.id)
}

pub fn used(suppliers: [Supplier], choice: Choice) -> List<Supplier> {
  claim identical(result, suppliers.filter(it => if choice is some(ids) {
    ids.has(it.id)
  } else {
    true
  }))

  suppliers.filter(supplier => is_used(supplier, choice))
}

// A supplier, by name, and what it charges for some call.
pub data Route { supplier: Text, rate: Rate }

// The route is one that a supplier offers for this call, and no supplier offers a lower price.
pub spec fn is_cheapest(route: Route, suppliers: [Supplier], number: Digits, day: Date) -> Bool {
  is_offered = any supplier in suppliers {
    supplier.name == route.supplier and supplier.deck.rate(number, day) == route.rate
  }

  is_offered and every supplier in suppliers {
    if supplier.deck.rate(number, day) is some(rate) { rate.price >= route.rate.price }
  }
}

// If suppliers tie, the first of them gets the call.
pub fn cheapest(suppliers: [Supplier], number: Digits, day: Date) -> Route? {
  claim match result {
    some(route) => is_cheapest(route, suppliers, number, day)
    none => every supplier in suppliers { supplier.deck.rate(number, day) is none }
  }

  // No call goes to a supplier that blocks it.
  claim if result is some(route) {
    any supplier in suppliers {
      supplier.name == route.supplier and not supplier.deck.blocks(number, day)
    }
  }

  var best: Route? = none
  for supplier in suppliers {
    rate = supplier.deck.rate(number, day) else continue
    if best is some(route) and route.rate.price <= rate.price { continue }
    best = Route { supplier: supplier.name, rate }
  }

  best
}

// Returns the first day after this one on which any supplier's rate for the number may differ.
pub fn next_change(suppliers: [Supplier], number: Digits, day: Date) -> Date? {
  claim is_before(day, result)
  claim every later: Date {
    if day <= later and is_before(later, result) {
      every supplier in suppliers {
        supplier.deck.rate(number, later) == supplier.deck.rate(number, day)
      }
    }
  }

  var next: Date? = none
  for supplier in suppliers {
    next = earliest(next, supplier.deck.next_change(number, day))
  }

  next
}
