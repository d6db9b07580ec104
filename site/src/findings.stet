// Every customer's losses, as the rows and figures of the first screen.
import fields
import time { Date }
import ./range_row { RangeRow }
import ./rules/costs { Costs }
import ./rules/countries
import ./rules/customers { Customer, Terms }
import ./rules/days { is_before }
import ./rules/deck { Rate }
import ./rules/digits { Digits, FullNumber }
import ./rules/losses { Loss }
import ./rules/naming
import ./rules/prices { Amount, Price }
import ./rules/ranges
import ./rules/register { Register }
import ./rules/routing { Route, Supplier }
import ./unrouted_rows

pub data Finding {
  customer_id: Int,
  customer: Text,
  prefix: Digits,
  destination: Text,
  example: Digits,
  // The example as it's shown, so that a search can find it, or its range, written that way.
  dialed: Text,
  from: Date,
  until: Date?,
  sell: Price,
  sell_prefix: Digits,
  cost: Price,
  cost_prefix: Digits,
  supplier: Text,
  loss: Amount,
  // The last day on which a notice would head the loss off. It's none if that day has passed.
  notice_by: Date?,
}

pub Finding is fields.Fields

pub fn Finding.id(self) -> Text { "{@customer_id}/{@prefix}/{@from}" }

pub fn Finding.range_row(self) -> RangeRow {
  Finding { customer_id, customer, prefix, destination, example, dialed, from, until, .. } = self
  RangeRow { customer_id, customer, prefix, destination, example, dialed, from, until }
}

// The row is about this customer's call to this number on this day.
pub spec fn Finding.includes(
  self,
  customer: Customer,
  suppliers: [Supplier],
  number: Digits,
  day: Date,
) -> Bool {
  @customer_id == customer.id
    and @from <= day
    and is_before(day, @until)
    and ranges.is_range_of(@prefix, number, customer.deck, suppliers)
}

// That call has exactly the row's prices, and loses exactly its amount.
pub spec fn Finding.shows(
  self,
  customer: Customer,
  suppliers: [Supplier],
  number: Digits,
  day: Date,
) -> Bool {
  route = Route { supplier: @supplier, rate: Rate { prefix: @cost_prefix, price: @cost } }
  customer.deck.rate(number, day) == Rate { prefix: @sell_prefix, price: @sell }
    and routing.is_cheapest(route, suppliers, number, day)
    and @loss > 0
    and @loss.units == @cost.units - @sell.units
}

// The row's example is one of its calls, and all its calls lose what it says.
pub spec fn Finding.is_true(self, customer: Customer, suppliers: [Supplier]) -> Bool {
  @customer == customer.name
    and @includes(customer, suppliers, @example, @from)
    and every number: Digits, day: Date {
      if @includes(customer, suppliers, number, day) { @shows(customer, suppliers, number, day) }
    }
}

// Each of the row's calls is costed by a supplier that the customer uses, and that doesn't block
// it.
pub spec fn Finding.is_routed_rightly(
  self,
  customer: Customer,
  used: [Supplier],
  all: [Supplier],
) -> Bool {
  every number: Digits, day: Date {
    if @includes(customer, used, number, day) {
      any supplier in all {
        supplier.name == @supplier
          and (if customer.choice is some(ids) { ids.has(supplier.id) })
          and not supplier.deck.blocks(number, day)
          and supplier.deck.price(number, day) == @cost
      }
    }
  }
}

proof fn routes_rightly(finding: Finding, customer: Customer, used: [Supplier], all: [Supplier]) {
  require every supplier in used {
    (if customer.choice is some(ids) { ids.has(supplier.id) })
      and any other in all { identical(other, supplier) }
  }

  require finding.is_true(customer, used)
  claim finding.is_routed_rightly(customer, used, all)
}

// A notice that's given on the deadline ends just as the loss begins. There's a deadline whenever
// the loss is still to come, and a notice given today would end in time.
pub spec fn Finding.has_its_deadline(self, terms: Terms, today: Date) -> Bool {
  days_left = time.days_between(today, @from)
  match @notice_by {
    some(day) =>
      days_left > 0 and day >= today and time.days_between(day, @from) == terms.notice_days
    none => days_left == 0 or 0 < days_left < terms.notice_days
  }
}

// Of any two rows for the same customer and range, the first is over before the second begins.
pub spec fn are_apart(findings: [Finding]) -> Bool {
  every later in 0..findings.size {
    every earlier in 0..later {
      (first, second) = (findings[earlier], findings[later])
      if first.customer_id == second.customer_id and first.prefix == second.prefix {
        first.until is some(end) and first.from < end <= second.from
      }
    }
  }
}

pub data Report { losses: List<Finding>, unrouted: List<RangeRow> }

pub fn find_all(register: Register, today: Date) -> Report {
  // Each row is a real loss of the customer that it names.
  claim every finding in result.losses {
    any customer in register.customers {
      finding.is_true(customer, register.suppliers_of(customer))
        and finding.has_its_deadline(customer.terms, today)
    }
  }

  // No call is costed by a supplier that its customer doesn't use, or that blocks it on that day.
  claim every finding in result.losses {
    every customer in register.customers {
      finding.is_routed_rightly(customer, register.suppliers_of(customer), register.suppliers)
    }
  }

  // Each call that loses money, for any customer, is in a row, and none is in two.
  claim every customer in register.customers {
    lists_all(result.losses, customer, register.suppliers_of(customer), today)
  }

  claim are_apart(result.losses)
  claim every customer in register.customers {
    every number: Digits, day: Date {
      every later in 0..result.losses.size {
        every earlier in 0..later {
          not (result.losses[earlier].includes(
            customer,
            register.suppliers_of(customer),
            number,
            day,
          )
            and result.losses[later].includes(
              customer,
              register.suppliers_of(customer),
              number,
              day,
            ))
        }
      }
    }
  }

  // Each call that's sold with no route is listed too, and no other is.
  claim every customer in register.customers {
    unrouted_rows.lists_all(result.unrouted, customer, register.suppliers_of(customer), today)
  }

  claim every row in result.unrouted {
    row.from >= today and any customer in register.customers {
      unrouted_rows.is_true(row, customer, register.suppliers_of(customer))
    }
  }

  by_choice = costs.by_choice(register.customers, register.suppliers, today)
  var found = List<Finding>(), no_route = List<RangeRow>()
  for at, customer in register.customers {
    invariant every finding in found {
      any done in register.customers[..at] {
        finding.is_true(done, register.suppliers_of(done))
          and finding.has_its_deadline(done.terms, today)
      }
    }

    invariant every done in register.customers[..at] {
      lists_all(found, done, register.suppliers_of(done), today)
    }

    invariant every row in no_route {
      row.from >= today and any done in register.customers[..at] {
        unrouted_rows.is_true(row, done, register.suppliers_of(done))
      }
    }

    invariant every done in register.customers[..at] {
      unrouted_rows.lists_all(no_route, done, register.suppliers_of(done), today)
    }

    found.append(find_for(customer, by_choice[customer.choice]))
    no_route.append(unrouted_rows.find_for(customer, by_choice[customer.choice]))
  }

  prove every finding in found {
    every customer in register.customers {
      finding.is_routed_rightly(customer, register.suppliers_of(customer), register.suppliers)
    }
  } by {
    if finding.customer_id == customer.id {
      routes_rightly(finding, customer, register.suppliers_of(customer), register.suppliers)
    }
  }

  Report { losses: found, unrouted: no_route }
}

// From today on, each of the customer's losing calls is in some row.
pub spec fn lists_all(
  findings: [Finding],
  customer: Customer,
  suppliers: [Supplier],
  today: Date,
) -> Bool {
  every number: FullNumber, day: Date {
    if day >= today and losses.loses_money(customer.deck, suppliers, number, day) {
      any finding in findings { finding.includes(customer, suppliers, number, day) }
    }
  }
}

fn find_for(customer: Customer, costs: Costs) -> List<Finding> {
  spec suppliers = costs.suppliers
  spec today = costs.since

  claim every finding in result {
    finding.is_true(customer, suppliers) and finding.has_its_deadline(customer.terms, today)
  }

  claim lists_all(result, customer, suppliers, today)
  claim are_apart(result)

  losses.find(customer.deck, costs)
    .map(loss => finding_of(loss, customer, costs.suppliers, costs.since))
}

fn finding_of(loss: Loss, customer: Customer, suppliers: [Supplier], today: Date) -> Finding {
  claim if loss.span.from >= today { result.has_its_deadline(customer.terms, today) }

  deadline = loss.span.from.plus_days(-customer.terms.notice_days)
  Finding {
    customer_id: customer.id,
    customer: customer.name,
    prefix: loss.range.prefix,
    destination: naming.destination(customer.deck, suppliers, loss.range.prefix),
    example: loss.range.example,
    dialed: countries.dialed(loss.range.example),
    from: loss.span.from,
    until: loss.span.until,
    sell: loss.sell.price,
    sell_prefix: loss.sell.prefix,
    cost: loss.route.rate.price,
    cost_prefix: loss.route.rate.prefix,
    supplier: loss.route.supplier,
    loss: loss.per_minute(),
    notice_by: if loss.span.from > today and deadline is some(day) and day >= today {
      day
    } else {
      none
    },
  }
}

// A range counts once for each customer, however many of its losses are listed. It's `soon` only
// if it isn't losing `now`.
pub data Summary { now: Int, soon: Int, deepest: Finding?, most_urgent: Finding? }

// There's still time for a notice, and the row's range isn't already losing on the day before it.
pub spec fn is_preventable(finding: Finding, findings: [Finding]) -> Bool {
  finding.notice_by is not none and not any other in findings {
    other.until == finding.from
      and (other.customer_id, other.prefix) == (finding.customer_id, finding.prefix)
  }
}

pub fn summarize(findings: [Finding], today: Date) -> Summary {
  // The screen says that nothing is sold below cost just when there's no deepest loss.
  claim (result.deepest is none) == findings.is_empty()
  claim if result.deepest is some(deepest) {
    findings.has(deepest) and every other in findings {
      if other.from == today { deepest.from == today }
        and if (other.from == today) == (deepest.from == today) { deepest.loss >= other.loss }
    }
  }

  // `now` is the number of rows that are in force today.
  claim if are_apart(findings) {
    result.now == findings.count(finding => finding.from == today)
  }

  // Of the losses that a notice could still head off, the one that's shown has the first deadline.
  claim if result.most_urgent is some(urgent) {
    findings.has(urgent) and is_preventable(urgent, findings)
  }

  claim every other in findings {
    if is_preventable(other, findings) {
      result.most_urgent?.notice_by is some(first) and other.notice_by is some(day) and first <= day
    }
  }

  current = findings.filter(finding => finding.from == today)
  losing = Set.of(current.map(finding => (finding.customer_id, finding.prefix)))
  all = Set.of(findings.map(finding => (finding.customer_id, finding.prefix)))
  ends = Set.of(findings.map(finding => (finding.customer_id, finding.prefix, finding.until)))
  preventable = findings.filter(finding => {
    finding.notice_by is not none
      and not ends.has((finding.customer_id, finding.prefix, some(finding.from)))
  })

  Summary {
    now: losing.size,
    soon: all.size - losing.size,
    deepest: findings.max_by(finding => (finding.from == today, finding.loss)),
    most_urgent: preventable.min_by(finding => finding.notice_by else finding.from),
  }
}
