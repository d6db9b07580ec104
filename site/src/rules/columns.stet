// Works out what each column of a rate file is for. Carriers name them in many ways.
import unicode

pub data Columns {
  headings: List<Text>,
  prefix: Size,
  price: Size,
  destination: Size?,
  from: Size?,
  status: Size?,
  country_codes: List<Size>,
  currencies: List<Size>,
}

pub data HeadingProblem { reason: Text }

const prefix_headings: List<Text> = ["prefix", "code", "dial code", "dialing code"]
const new_price_headings: List<Text> = ["new rate", "new price"]
const price_headings: List<Text> = ["price", "rate", "usd"]
const destination_headings: List<Text> = ["destination", "name", "description"]

// A plain "date" comes last, since it may only be the day that the file was written.
const date_headings: List<Text> = [
  "effective", "effective date", "effective from", "valid from", "from", "start date", "date",
]

const status_headings: List<Text> = ["status", "change"]
const dollar_units: List<Text> = ["usd", "$", "usd/min", "$/min"]

const lacks_headings = "The first row has to name the columns, with at least Prefix and Price."

pub fn Columns.find(headings: [Text]) -> Columns {
  names = headings.map(name_of)
  Columns {
    headings,
    prefix: find_best(names, prefix_headings) else fail HeadingProblem { reason: lacks_headings },
    price: find_price(headings, names),
    destination: find_best(names, destination_headings),
    from: find_best(names, date_headings),
    status: find_best(names, status_headings),
    country_codes: find_all(names, ["country code"]),
    currencies: find_all(names, ["currency"]),
  }
}

// Returns the columns that are read besides the prefix, the price and the start date.
pub fn Columns.others(self) -> List<Size> {
  ([@destination, @status].filter_map(column => column) + @country_codes + @currencies).sorted()
}

// Returns the columns that nothing is read from.
pub fn Columns.ignored(self) -> List<Size> {
  others = @others()
  var rest = List<Size>()
  for at in 0..@headings.size {
    if at != @prefix and at != @price and @from != at and not others.has(at) { rest.push(at) }
  }

  rest
}

pub fn Columns.label(self, column: Size) -> Text { label_in(@headings, column) }

// A heading without its brackets, capitals or odd spacing.
fn name_of(heading: Str) -> Text {
  unicode.words(heading.cut('(').0.cut('[').0.lower_ascii().replace("_", " ")).join(" ")
}

// What each pair of a heading's brackets says, without capitals or spaces.
fn units_of(heading: Str) -> List<Text> {
  plain = heading.lower_ascii().replace("[", "(").replace("]", ")")
  plain.split('(').list()[1..].map(part => unicode.words(part.cut(')').0).join(""))
}

// `wanted` is in order of preference.
fn find_best(names: [Text], wanted: [Text]) -> Size? {
  wanted.filter_map(heading => names.find(heading)).first()
}

fn find_all(names: [Text], wanted: [Text]) -> List<Size> {
  var found = List<Size>()
  for at, name in names {
    if wanted.has(name) { found.push(at) }
  }

  found
}

fn find_price(headings: [Text], names: [Text]) -> Size {
  new_prices = find_all(names, new_price_headings)
  old_prices = find_all(names, price_headings)
  rivals = if new_prices.is_empty() { old_prices } else { new_prices }
  price = rivals.first() else fail HeadingProblem { reason: lacks_headings }
  if rivals.size > 1 {
    listed = rivals.map(at => label_in(headings, at)).join(" and ")
    fail HeadingProblem { reason: "{listed} could each be the price. Keep just one." }
  }

  // A new price that has no unit of its own is in the unit of the old price beside it.
  for at in if units_of(headings[price]).is_empty() { old_prices } else { rivals } {
    if not units_of(headings[at]).all(unit => dollar_units.has(unit)) {
      fail HeadingProblem {
        reason: "{label_in(headings, at)} isn't in dollars a minute. A price heading's brackets may only say USD, $, USD/min or $/min.",
      }
    }
  }

  price
}

// Names a column by its heading, and by its place too if the heading doesn't tell it from the rest.
fn label_in(headings: [Text], column: Size) -> Text {
  heading = headings[column].trim()
  if heading.is_empty() { return "Column {column + 1}" }
  is_repeated = headings.count(other => other.trim() == heading) > 1
  if is_repeated { "“{heading}” (column {column + 1})" } else { "“{heading}”" }
}
