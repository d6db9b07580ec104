// What every row of the first screen begins with: whose range it's about, on which days, and an
// example number. A range with no route has nothing more to show.
import fields
import time { Date }
import ./rules/customers { Customer }
import ./rules/days { is_before }
import ./rules/digits { Digits }
import ./rules/ranges
import ./rules/routing { Supplier }

pub data RangeRow {
  customer_id: Int,
  customer: Text,
  prefix: Digits,
  destination: Text,
  example: Digits,
  // The example as it's shown, for the search.
  dialed: Text,
  from: Date,
  until: Date?,
}

pub RangeRow is fields.Fields

pub fn RangeRow.id(self) -> Text { "{@customer_id}/{@prefix}/{@from}" }

// The row is about this customer's call to this number on this day.
pub spec fn RangeRow.includes(
  self,
  customer: Customer,
  suppliers: [Supplier],
  number: Digits,
  day: Date,
) -> Bool {
  @customer_id == customer.id
    and @from <= day
    and is_before(day, @until)
    and ranges.is_range_of(@prefix, number, customer.deck, suppliers)
}
