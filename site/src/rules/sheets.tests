import ./fixtures {
  CountryCode, SmallDay, SmallLine, SpacedPrefix, block, day, deck_of, small_deck,
}

test "columns are found by their usual names, in any order" {
  text = "Rate (USD);Dial Code;Status;Effective_Date;Name\n0.05;+44 7;new;2027-01-05;UK Mobile\n0.1;53;Deleted;;\n;;;;\n"
  sheet = read(text, day(0))
  expect sheet.problems == []
  expect sheet.lines == [
    Line { prefix: "447", from: day(4), charge: :priced(0.05), destination: "UK Mobile" },
    Line { prefix: "53", from: day(0), charge: none },
  ]
}

test "each bad row is named, and nothing is guessed" {
  text = """
    Prefix,Date,Price
    4.4E+11,,0.01
    44,03/04/2027,0.01
    44,,0.0000001
    44,,0,05
    44,,
    33,,0.01
    33,,0.02
    """
  expect read(text, day(0)).problems == [
    "Row 2: “4.4E+11” isn't a prefix.",
    "Row 3: “03/04/2027” isn't a date such as 2027-03-01.",
    "Row 4: “0.0000001” isn't a price such as 0.0125.",
    "Row 5: there are more cells than headings.",
    "Row 6: “” isn't a price such as 0.0125.",
    "Row 8: 33 has two prices for 2027-01-01.",
  ]
}

test "a file needs its headings" {
  expect read("44,0.01\n", day(0)).problems.size == 1
  expect read("Prefix,Price\n\"44,0.01", day(0)).problems.size == 1
  expect read("", day(0)) == Sheet {}
}

test "two prices under the same heading are told apart by their places" {
  expect read("Prefix,Rate,Rate\n44,0.01,0.02", day(0)).problems
    == ["“Rate” (column 2) and “Rate” (column 3) could each be the price. Keep just one."]
}

test "a new price with no unit of its own is in the old price's" {
  expect read("Prefix,Rate (EUR),New Rate\n44,0.01,0.02", day(0)).problems is [problem]
    and problem.starts_with("“Rate (EUR)” isn't in dollars")
  expect read("Prefix,Rate (EUR),New Rate ( USD / min )\n44,0.01,0.02", day(0)).problems == []
}

test "a date only stops a file if it could be the start date that's missing" {
  expect read("Prefix,Rate,Issued,Effective\n44,0.01,2026-12-01,", day(0)).problems == []
  expect read("Prefix,Rate,Name,Ref\n44,0.01,UK 2026-12-01,2026-13-01", day(0)).problems == []
  expect read("Prefix,Rate,\n44,0.01,2026-12-01", day(0)).problems[0].starts_with("Column 3 holds")
}

test "Valid From is the start date, and not a plain Date beside it" {
  sheet = read("Date,Prefix,Rate,Valid From\n2027-01-01,44,0.01,2027-01-05", day(0))
  expect sheet.lines.map(line => line.from) == [day(4)]
}

test "a complete list deletes what it leaves out, even a prefix that's yet to start" {
  before = deck_of([("44", 0, 0.02), ("447", 9, 0.05), ("33", 0, 0.01), ("33", 1, none)])
  sheet = read("Prefix,Price\n44,0.03", day(3))
  expect sheet.edits(before, true, day(3))[2..] == [Edit.delete("447", day(3))]
  expect sheet.edits(before, false, day(3)).size == 1
}

test "a whole list's prices are its own once they've taken over, and any other import is merged" (
  listed: List<SmallLine>,
  imported: List<SmallLine>,
  is_complete: Bool,
  from: SmallDay,
) {
  before = small_deck(listed)
  sheet = Sheet { lines: imported.map(small => small.line()) }
  after = edits.applied(before, sheet.edits(before, is_complete, day(from)))
  (merged, alone) = (small_deck(listed + imported), small_deck(imported))
  takeover = max(from, imported.map(small => small.from).min() else from)
  for prefix, _ in merged.listings {
    first_row = imported.filter(it => it.line().prefix == prefix).map(it => it.from).min()
    for on in 0..=6 {
      is_replaced = is_complete and on >= takeover and on >= (first_row else takeover)
      expected = if is_replaced { alone } else { merged }
      expect after.charge_of(prefix, day(on)) == expected.charge_of(prefix, day(on))
    }
  }
}

test "a whole list that only repeats its old rows adds no entries" {
  before = deck_of([("44", 0, 0.02), ("44", 2, 0.03), ("447", 1, 0.05)])
  sheet = read("Prefix,Price,Date\n44,0.03,2027-01-03\n447,0.05,2027-01-02", day(9))
  expect edits.applied(before, sheet.edits(before, true, day(9))) == before
}

test "a refused file's good rows aren't imported, and it deletes nothing" {
  sheet = read("Prefix,Price\n44,0.03\n4471-4479,0.09", day(3))
  expect sheet.edits(deck_of([("33", 0, 0.01)]), each(true, false), day(3)) == []
}

test "a deck that's written reads back the same" (lines: List<SmallLine>) {
  written = small_deck(lines).lines()
  sheet = read(write(written), day(99))
  expect sheet.problems == [] and sheet.lines == written and sheet.columns?.ignored() == some([])
}

test "long prefixes, exact prices and awkward names survive a file" {
  line = Line {
    prefix: "447700900123456",
    from: day(0),
    charge: :priced(12345.678901),
    destination: "=A, \"B\"",
  }

  expect read(write([line]), day(9)).lines == [line]
}

test "no text makes the reader panic" (text: Text) { _ = read("Prefix,Price,Date\n{text}", day(0)) }

// The tests from here on draw files as suppliers write them, and compare what's read with what was
// meant.

// Writes a file from its columns, each of which has its heading and then its cells.
fn file_of(columns: [List<Text>]) -> Text {
  var writer = csv.Writer.for_programs(',')
  for row in 0..columns[0].size { writer.write_row(columns.map(cells => cells[row])) }
  writer.take_text()
}

type Spelling = plain | capitals | underscored | wrapped | no_break

fn spelled(heading: Str, spelling: Spelling) -> Text {
  match spelling {
    :plain => heading
    :capitals => heading.upper_ascii()
    :underscored => heading.replace(" ", "_")
    :wrapped => heading.replace(" ", " \n")
    :no_break => heading.replace(" ", "\u{a0}")
  }
}

table PriceHeading | text: Str         | is_new: Bool {
  price            | "Price"           | false
  rate             | "Rate"            | false
  rate_usd         | "Rate (USD)"      | false
  usd              | "USD"             | false
  new_rate         | "New Rate"        | true
  new_price        | "New Price"       | true
  new_usd          | "New Price (USD)" | true
}

type PriceHeadings = List<PriceHeading> where 1 <= it.size <= 4

test "a price is only taken from a column that has no rival" (
  headings: PriceHeadings,
  spelling: Spelling,
) {
  has_new = headings.any(it => it.is_new)
  var drawn: List<List<Text>> = [["Prefix", "44"]], rivals = List<List<Text>>()
  for at, heading in headings {
    cells: List<Text> = [spelled(heading.text, spelling), "0.0{at + 1}"]
    drawn.push(cells)
    if heading.is_new == has_new { rivals.push(cells) }
  }

  sheet = read(file_of(drawn), day(0))
  if rivals is [only] {
    expect sheet.problems == []
      and sheet.lines.map(line => line.charge?.price()) == [prices.read(only[1])]
  } else {
    expect sheet.problems.size == 1
    expect rivals.all(cells => sheet.problems[0].contains("“{cells[0]}”"))
  }
}

table DateHeading | text: Str          | is_known: Bool {
  effective       | "Effective Date"   | true
  valid_from      | "Valid From"       | true
  valid_utc       | "Valid From (UTC)" | true
  applies         | "Applies"          | false
  as_of           | "As of"            | false
}

type DateStyle = alone | with_time | in_words
type Starts = List<SmallDay?> where 1 <= it.size <= 5

test "no row starts on another day than its file states" (
  heading: DateHeading,
  spelling: Spelling,
  starts: Starts,
  style: DateStyle,
  is_first: Bool,
) {
  var codes: List<Text> = ["Prefix"], rates: List<Text> = ["Rate"]
  var dates = [spelled(heading.text, spelling)].list()
  for at, start in starts {
    codes.push("44{at}")
    rates.push("0.01")
    dates.push(match (start, style) {
      (none, _) => ""
      (some(number), :alone) => "{day(number)}"
      (some(number), :with_time) => "{day(number)} 00:00:00"
      (some(number), :in_words) => "from {day(number)}"
    })
  }

  file = file_of(if is_first { [dates, codes, rates] } else { [codes, rates, dates] })
  sheet = read(file, day(99))
  if starts.all(start => start is none) or (heading.is_known and style == :alone) {
    expect sheet.problems == []
    expect sheet.lines.map(line => line.from) == starts.map(start => day(start else 99))
  } else if heading.is_known {
    expect sheet.problems.size == starts.count(start => start is not none)
  } else {
    expect sheet.problems is [problem] and problem.contains("“{dates[0]}”")
  }
}

table StartHeading | text: Str {
  effective        | "Effective"
  effective_date   | "Effective Date"
  effective_from   | "Effective From"
  valid_from       | "Valid From"
  from             | "From"
  start_date       | "Start Date"
  date             | "Date"
}

type StartHeadings = List<StartHeading> where 1 <= it.size <= 4

// A plain Date may only be the day that the file was written.
test "a price starts on its Date only if no other heading names a start" (
  headings: StartHeadings,
  spelling: Spelling,
) {
  var drawn: List<List<Text>> = [["Prefix", "44"], ["Price", "0.01"]]
  for at, heading in headings { drawn.push([spelled(heading.text, spelling), "{day(at)}"]) }

  sheet = read(file_of(drawn), day(99))
  taken = headings[time.days_between(day(0), sheet.lines[0].from)]
  expect (taken == :date) == headings.all(it => it == :date)
}

type CodeStyle = bare | plus | zeros | named | letters | blank

test "no rate is saved under another country than its row states" (
  stated: CountryCode,
  style: CodeStyle,
  start: CountryCode,
  rest: u8,
  spelling: Spelling,
  is_deletion: Bool,
) {
  country: Text = match style {
    :bare => stated.text
    :plus => "+{stated.text}"
    :zeros => "00{stated.text}"
    :named => "{stated.name} ({stated.text})"
    :letters => stated.name
    :blank => ""
  }

  prefix = "{start.text}{rest}"
  sheet = read(
    file_of([
      [spelled("Country Code", spelling), country],
      ["Code", prefix],
      ["Rate", if is_deletion { "delete" } else { "0.01" }],
    ]),
    day(0),
  )

  if start == stated or style is :letters | :blank {
    expect sheet.problems == [] and sheet.lines is [line] and line.prefix == prefix
  } else {
    expect sheet.lines == [] and sheet.problems is [problem] and problem.starts_with("Row 2:")
  }
}

test "a file's digits are only joined across a break after the country code" (
  prefix: SpacedPrefix,
) {
  sheet = read(file_of([["Prefix", prefix.text()], ["Rate", "0.01"]]), day(0))
  if prefix.is_one_prefix() {
    expect sheet.problems == [] and sheet.lines is [line] and line.prefix == prefix.digits()
  } else {
    expect sheet.lines == [] and sheet.problems is [problem] and problem.contains("its own row")
  }
}

table Money | text: Str   | is_dollars: Bool | fits_a_cell: Bool {
  usd       | "USD"       | true             | true
  sign      | "$"         | true             | true
  usd_min   | "USD/min"   | true             | false
  sign_min  | "$/min"     | true             | false
  usd_sec   | "USD/sec"   | false            | false
  usd_cents | "USD cents" | false            | false
  euros     | "EUR"       | false            | false
  euro_sign | "€"         | false            | false
  canadian  | "C$"        | false            | false
}

type Brackets = round | square | unclosed
type Monies = List<Money> where it.size <= 2

test "a price is only saved as dollars if nothing in its file says otherwise" (
  name: PriceHeading,
  bracketed: Monies,
  brackets: Brackets,
  currency: Money?,
  is_lower: Bool,
) {
  var heading: Text = name.text
  for money in bracketed {
    heading.add(match brackets {
      :round => " ({money.text})"
      :square => " [{money.text}]"
      :unclosed => "({money.text}"
    })
  }

  written = file_of([["Prefix", "44"], [heading, "0.01"], ["Currency", currency?.text else ""]])
  sheet = read(if is_lower { written.lower_ascii() } else { written }, day(0))
  if not bracketed.all(money => money.is_dollars) {
    expect sheet.problems is [problem] and problem.lower_ascii().contains(heading.lower_ascii())
  } else if currency is some(money) and not money.fits_a_cell {
    expect sheet.problems is [problem] and problem.starts_with("Row 2:")
  } else {
    expect sheet.problems == [] and sheet.lines is [line] and line.charge == :priced(0.01)
  }
}

type Meaning = price | deletion | block | unknown

table Status | text: Str   | meaning: Meaning {
  blank      | ""          | :price
  fall       | "-0.002"    | :price
  rise       | "+5%"       | :price
  tiny       | "1E-07"     | :price
  fresh      | "New"       | :price
  added      | "Added"     | :price
  active     | "Active"    | :price
  current    | "Current"   | :price
  same       | "Same"      | :price
  unchanged  | "Unchanged" | :price
  no_change  | "No Change" | :price
  increase   | "Increase"  | :price
  increased  | "Increased" | :price
  decrease   | "Decrease"  | :price
  decreased  | "Decreased" | :price
  delete     | "Delete"    | :deletion
  deleted    | "Deleted"   | :deletion
  remove     | "Remove"    | :deletion
  removed    | "Removed"   | :deletion
  closed     | "Closed"    | :deletion
  block      | "Block"     | :block
  blocked    | "Blocked"   | :block
  unblocked  | "Unblocked" | :unknown
  inactive   | "Inactive"  | :unknown
  dash       | "-"         | :unknown
  percent    | "%"         | :unknown
  no_number  | "NaN"       | :unknown
}

table RateCell | text: Str | meaning: Meaning {
  free         | "0"       | :price
  delete       | "delete"  | :deletion
  block        | "BLOCK"   | :block
  blocked      | "blocked" | :block
}

table Remark | before: Str | after: Str {
  alone      | ""          | ""
  pending    | "Pending "  | ""
  negated    | "Not "      | ""
  barred     | ""          | " (barred)"
}

test "a row is only saved if its whole status says what it is" (
  remark: Remark,
  is_upper: Bool,
  is_under_change: Bool,
  rate: RateCell,
) {
  for status in Status.all {
    phrase = "{remark.before}{status.text}{remark.after}".trim()
    written: Text = if is_upper { phrase.upper_ascii() } else { phrase }
    sheet = read(
      file_of([
        ["Prefix", "44", "4470"],
        ["Rate", "0.01", rate.text],
        [if is_under_change { "Change" } else { "Status" }, "", " {written} "],
      ]),
      day(0),
    )

    said = [status.meaning, rate.meaning]
    if remark != :alone or status.meaning == :unknown {
      expect sheet.problems is [problem] and problem.starts_with("Row 3: the status “{written}”")
    } else if said.has(:block) and said.has(:deletion) {
      expect sheet.problems == ["Row 3: it's both a block and a deletion."]
    } else {
      expect sheet.problems == []
        and sheet.lines is [_, line]
        and (line.charge == :blocked) == said.has(:block)
        and line.charge?.price()
          == if said.has(:block) or said.has(:deletion) { none } else { some(0) }
    }
  }
}

test "a blocked row's price may be blank, but not nonsense, and its day has no other entry" {
  sheet = read("Prefix,Rate,Status\n44,,Blocked\n44,0.5,block\n33,n/a,Blocked\n44,delete,", day(0))
  expect sheet.lines[..2] == [block("44", 0), block("44", 0)]
  expect sheet.problems
    == ["Row 4: “n/a” isn't a price such as 0.0125.", "Row 5: 44 has two prices for 2027-01-01."]
}

table Heading | text: Str {
  prefix      | "Prefix"
  code        | "Code"
  rate        | "Rate"
  new_rate    | "New Rate"
  date        | "Date"
  valid_from  | "Valid From"
  description | "Description"
  billing     | "Billing"
  blank       | ""
}

type Headings = List<Heading> where it.size <= 5

// Every column's cell is different, so a line shows which columns it came from.
fn cell_under(heading: Heading, column: Int) -> Text {
  match heading {
    :prefix | :code => "44{column}"
    :rate | :new_rate => "0.0{column + 1}"
    :date | :valid_from => "{day(column)}"
    :description | :billing | :blank => "note {column}"
  }
}

test "a line comes from the columns that are said to be read, and from no others" (
  before: Headings,
  after: Headings,
) {
  var drawn = List<List<Text>>()
  for at, heading in before + [Heading.code, :rate] + after {
    drawn.push([heading.text, cell_under(heading, at)])
  }

  sheet = read(file_of(drawn), day(99))
  if not sheet.problems.is_empty() { return }
  said = sheet.columns else panic("a file that's read has its columns")
  expect sheet.lines is [line]
    and line.prefix == drawn[said.prefix][1]
    and line.charge?.price() == prices.read(drawn[said.price][1])
    and line.from == day(said.from else 99)

  listed = [said.prefix, said.price] + [said.from].filter_map(it => it) + said.others()
  expect (listed + said.ignored()).sorted() == List.filled_by(drawn.size, at => Size(at))
  for at in said.ignored() { drawn[at][1] = "delete" }
  expect read(file_of(drawn), day(99)) == sheet
}
