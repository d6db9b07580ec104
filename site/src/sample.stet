// The register that a first visit shows. Its companies and prices are made up, and its dates are
// counted from today, so that some losses are always still to come.
import csv
import time { Date }
import ./rules/customers { Terms }
import ./rules/deck { Line }
import ./rules/digits { Digits }
import ./rules/edits { Edit }
import ./rules/history { Charge }
import ./rules/prices
import ./rules/register { Register }
import ./rules/routing { Choice }

// A price is an amount, `blocked`, or blank for a deletion.
data Row { list: Text, prefix: Digits, destination: Text, price: Text, starts_in: Int }
Row is csv.Csv

const source: Str = embed "sample.csv"
const rows: List<Row> = csv.decode<Row>(source, ',') catch _ { panic("sample.csv is malformed") }

const supplier_names: List<Text> = ["Borealis Carrier", "Meridian Transit", "Kestrel Voice"]

// The suppliers get the ids 1 to 3, in that order.
const customer_terms: List<(Text, Terms, Choice)> = [
  ("Lumen Mobile", Terms { notice_days: 7, markup: 12 }, none),
  ("Harbor Calling Cards", Terms { notice_days: 5, markup: 8 }, none),
  ("Atlas Contact Centers", Terms { notice_days: 30, markup: 15 }, some([1, 2])),
]

pub fn sample_register(today: Date) -> Register {
  build(today) catch _ { panic("the sample breaks the register's rules") }
}

fn build(today: Date) -> Register {
  var built = Register()
  for name in supplier_names {
    id = built.save_supplier(none, name)
    built.revise(id, rates_of(name, today), today, true)
  }

  for (name, terms, choice) in customer_terms {
    id = built.save_customer(none, name, terms)
    built.choose_suppliers(id, choice)
    built.revise(id, rates_of(name, today), today, true)
  }

  built
}

fn rates_of(name: Str, today: Date) -> List<Edit> {
  rows.filter(row => row.list == name).map(row => {
    from = today.plus_days(row.starts_in) else panic("the clock is far out")
    Edit.put(Line { prefix: row.prefix, from, charge: row.charge(), destination: row.destination })
  })
}

fn Row.charge(self) -> Charge? {
  if @price == "blocked" { :blocked } else { :priced(try prices.read(@price)) }
}
