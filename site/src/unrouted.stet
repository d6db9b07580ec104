// The ranges that a customer buys with no route, as rows of the first screen.
import fields
import time { Date }
import ./rules/costs { Costs }
import ./rules/countries
import ./rules/customers { Customer }
import ./rules/days { is_before }
import ./rules/digits { Digits, FullNumber }
import ./rules/gaps { has_no_route }
import ./rules/naming
import ./rules/ranges
import ./rules/routing { Supplier }

pub data Unrouted {
  customer_id: Int,
  customer: Text,
  prefix: Digits,
  destination: Text,
  example: Digits,
  // The example as it's shown, for the search.
  dialed: Text,
  from: Date,
  until: Date?,
}

pub Unrouted is fields.Fields

pub fn Unrouted.id(self) -> Text { "{@customer_id}/{@prefix}/{@from}" }

// The row is about this customer's call to this number on this day.
pub spec fn Unrouted.includes(
  self,
  customer: Customer,
  suppliers: [Supplier],
  number: Digits,
  day: Date,
) -> Bool {
  @customer_id == customer.id
    and @from <= day
    and is_before(day, @until)
    and ranges.is_range_of(@prefix, number, customer.deck, suppliers)
}

// The row's example is one of its calls, and all its calls are sold with no route.
pub spec fn Unrouted.is_true(self, customer: Customer, suppliers: [Supplier]) -> Bool {
  @customer == customer.name
    and @includes(customer, suppliers, @example, @from)
    and every number: Digits, day: Date {
      if @includes(customer, suppliers, number, day) {
        has_no_route(customer.deck, suppliers, number, day)
      }
    }
}

// From today on, each of the customer's calls that's sold with no route is in some row.
pub spec fn lists_all(
  rows: [Unrouted],
  customer: Customer,
  suppliers: [Supplier],
  today: Date,
) -> Bool {
  every number: FullNumber, day: Date {
    if day >= today and has_no_route(customer.deck, suppliers, number, day) {
      any row in rows { row.includes(customer, suppliers, number, day) }
    }
  }
}

pub fn find_for(customer: Customer, costs: Costs) -> List<Unrouted> {
  claim every row in result {
    row.from >= costs.since and row.is_true(customer, costs.suppliers)
  }

  claim lists_all(result, customer, costs.suppliers, costs.since)

  gaps.find(customer.deck, costs).map(gap => Unrouted {
    customer_id: customer.id,
    customer: customer.name,
    prefix: gap.range.prefix,
    destination: naming.destination(customer.deck, costs.suppliers, gap.range.prefix),
    example: gap.range.example,
    dialed: countries.dialed(gap.range.example),
    from: gap.span.from,
    until: gap.span.until,
  })
}
