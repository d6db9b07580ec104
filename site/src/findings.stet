// Every customer's losses, as the rows and figures of the first screen.
import fields
import time { Date }
import ./rules/digits { Digits }
import ./rules/losses
import ./rules/naming
import ./rules/prices { Amount, Price }
import ./rules/register { Register }

pub data Finding {
  customer_id: Int,
  customer: Text,
  prefix: Digits,
  destination: Text,
  example: Digits,
  from: Date,
  until: Date?,
  sell: Price,
  sell_prefix: Digits,
  cost: Price,
  cost_prefix: Digits,
  supplier: Text,
  loss: Amount,
  // The last day on which a notice would head the loss off. It's none if that day has passed.
  notice_by: Date?,
}

pub Finding is fields.Fields

pub fn Finding.id(self) -> Text { "{@customer_id}/{@prefix}/{@from}" }

pub fn find_all(register: Register, today: Date) -> List<Finding> {
  register.customers.flat_map(customer => {
    losses.find(customer.deck, register.suppliers, today).map(loss => {
      deadline = loss.span.from.plus_days(-customer.terms.notice_days)
      Finding {
        customer_id: customer.id,
        customer: customer.name,
        prefix: loss.range.prefix,
        destination: naming.destination(customer.deck, register.suppliers, loss.range.prefix),
        example: loss.range.example,
        from: loss.span.from,
        until: loss.span.until,
        sell: loss.sell.price,
        sell_prefix: loss.sell.prefix,
        cost: loss.route.rate.price,
        cost_prefix: loss.route.rate.prefix,
        supplier: loss.route.supplier,
        loss: loss.per_minute(),
        notice_by: if loss.span.from > today and deadline is some(day) and day >= today {
          day
        } else {
          none
        },
      }
    })
  })
}

// A range counts once for each customer, however many of its losses are listed. It's `soon` only
// if it isn't losing `now`.
pub data Summary { now: Int, soon: Int, deepest: Finding?, most_urgent: Finding? }

pub fn summarize(findings: [Finding], today: Date) -> Summary {
  current = findings.filter(finding => finding.from == today)
  losing = Set.of(current.map(finding => (finding.customer_id, finding.prefix)))
  all = Set.of(findings.map(finding => (finding.customer_id, finding.prefix)))
  preventable = findings.filter(finding => {
    finding.notice_by is not none and not losing.has((finding.customer_id, finding.prefix))
  })

  Summary {
    now: losing.size,
    soon: all.size - losing.size,
    deepest: findings.max_by(finding => (finding.from == today, finding.loss)),
    most_urgent: preventable.min_by(finding => finding.notice_by else finding.from),
  }
}
