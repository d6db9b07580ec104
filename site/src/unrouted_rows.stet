// The ranges that a customer buys with no route, as rows of the first screen.
import time { Date }
import ./range_row { RangeRow }
import ./rules/costs { Costs }
import ./rules/countries
import ./rules/customers { Customer }
import ./rules/digits { Digits, FullNumber }
import ./rules/naming
import ./rules/routing { Supplier }
import ./rules/unrouted { has_no_route }

// The row's example is one of its calls, and all its calls are sold with no route.
pub spec fn is_true(row: RangeRow, customer: Customer, suppliers: [Supplier]) -> Bool {
  row.customer == customer.name
    and row.includes(customer, suppliers, row.example, row.from)
    and every number: Digits, day: Date {
      if row.includes(customer, suppliers, number, day) {
        has_no_route(customer.deck, suppliers, number, day)
      }
    }
}

// From today on, each of the customer's calls that's sold with no route is in some row.
pub spec fn lists_all(
  rows: [RangeRow],
  customer: Customer,
  suppliers: [Supplier],
  today: Date,
) -> Bool {
  every number: FullNumber, day: Date {
    if day >= today and has_no_route(customer.deck, suppliers, number, day) {
      any row in rows { row.includes(customer, suppliers, number, day) }
    }
  }
}

pub fn find_for(customer: Customer, costs: Costs) -> List<RangeRow> {
  claim every row in result {
    row.from >= costs.since and is_true(row, customer, costs.suppliers)
  }

  claim lists_all(result, customer, costs.suppliers, costs.since)

  unrouted.find(customer.deck, costs).map(stretch => RangeRow {
    customer_id: customer.id,
    customer: customer.name,
    prefix: stretch.range.prefix,
    destination: naming.destination(customer.deck, costs.suppliers, stretch.range.prefix),
    example: stretch.range.example,
    dialed: countries.dialed(stretch.range.example),
    from: stretch.span.from,
    until: stretch.span.until,
  })
}
