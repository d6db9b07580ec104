// Reads and writes rate lists as CSV, which is how carriers exchange them.
import csv
import time { Date }
import ./columns { Columns, HeadingProblem }
import ./deck { Deck, Line }
import ./digits { Digits }
import ./edits { Edit }
import ./history { Charge }
import ./prefixes
import ./prices

part proofs/sheets

// What a file holds, and the columns that it was read by. It's only fit to import if there are no
// problems. `has_dates` says that some row gives its own start date.
pub data Sheet {
  columns: Columns? = none,
  lines: List<Line> = [],
  has_dates: Bool = false,
  problems: List<Text> = [],
}

data Problem { reason: Text }

const deletion_words: List<Text> = ["delete", "deleted", "remove", "removed", "closed"]

const block_words: List<Text> = ["block", "blocked"]

const price_words: List<Text> = [
  "new", "added", "active", "current", "same", "unchanged", "no change", "increase", "increased",
  "decrease", "decreased",
]

// A row with no date starts on `default_from`.
pub fn read(text: Str, default_from: Date) -> Sheet {
  separator = csv.guess_separator(text)
  repaired = csv.repair(text, separator)
  read_rows(repaired, separator, default_from) catch failure {
    Sheet { problems: ["This isn't CSV: {failure}"] }
  }
}

fn read_rows(text: Str, separator: csv.Separator, default_from: Date) -> Sheet {
  var reader = csv.reader(text, separator)
  if not reader.next() { return Sheet {} }
  columns = Columns.find(reader.row) catch HeadingProblem(problem) {
    return Sheet { problems: [problem.reason] }
  }

  var sheet = Sheet { columns }
  var seen = Map<(Digits, Date), Charge?>()

  // A date in one of these may be the start date, under a heading that isn't known.
  suspects = if columns.from is none { columns.ignored() } else { [] }
  var dated = Set<Size>()
  while reader.next() {
    if reader.row.all(cell => cell.is_blank()) { continue }
    for column in suspects {
      if holds_date(cell(reader.row, column)) and dated.add(column) {
        sheet.problems.push(
          "{columns.label(column)} holds a date, but no column is named as the start date. If it's the start date, rename it Effective, and otherwise remove it."
        )
      }
    }

    line = read_line(reader.row, columns, default_from) catch Problem(problem) {
      sheet.problems.push("Row {reader.row_number}: {problem.reason}")
      continue
    }

    if seen.get_or_insert((line.prefix, line.from), line.charge) != line.charge {
      sheet.problems.push("Row {reader.row_number}: {line.prefix} has two prices for {line.from}.")
    }

    sheet.lines.push(line)
    if not cell(reader.row, columns.from).is_empty() { sheet.has_dates = true }
  }

  sheet
}

// The date may have a time or some words around it.
fn holds_date(text: Str) -> Bool {
  size = "2027-03-15".size
  for end in size..=text.size {
    if Date.parse(text.bytes[end - size..end]) is not none { return true }
  }

  false
}

fn read_line(row: [Text], columns: Columns, default_from: Date) -> Line {
  // An unquoted decimal comma would split a price in two, and leave it as 0.
  if row.size > columns.headings.size {
    fail Problem { reason: "there are more cells than headings." }
  }

  written = cell(row, columns.prefix)
  prefix = prefixes.read(written)
    else fail Problem { reason: prefixes.explain("“{written}” isn't a prefix.", written) }
  for column in columns.country_codes { check_country(prefix, cell(row, column)) }
  for column in columns.currencies { check_currency(cell(row, column)) }
  check_status(cell(row, columns.status))
  date = cell(row, columns.from)
  from = if date.is_empty() {
    default_from
  } else {
    Date.parse(date) else fail Problem { reason: "“{date}” isn't a date such as 2027-03-01." }
  }

  destination = csv.unescape_formula(cell(row, columns.destination))
  Line { prefix, from, charge: read_charge(row, columns), destination }
}

// The code may be written as "+44", "0044" or "UK (44)". One with no digits, such as "GB", passes.
fn check_country(prefix: Digits, written: Str) {
  numerals = written.bytes.filter(byte => byte.is_digit()).utf8_lossy()
  code: Text = digits.read(numerals) else numerals
  if not prefix.starts_with(code) {
    fail Problem {
      reason: "the prefix must include the country code, and “{prefix}” doesn't begin with {code}.",
    }
  }
}

fn check_currency(written: Str) {
  if written.lower_ascii() is not "" | "usd" | "$" {
    fail Problem { reason: "the currency is “{written}”, and prices have to be in USD." }
  }
}

// A supplier may list a range that it won't carry at $0, so an unknown status can't pass as a
// price.
fn check_status(written: Str) {
  word = written.lower_ascii()
  is_number = (written.strip_suffix("%") else written).to_float() is not none
  is_known = price_words.has(word) or deletion_words.has(word) or block_words.has(word)
  if word.is_empty() or is_number or is_known { return }
  fail Problem {
    reason: "the status “{written}” isn't one that the page knows. A price's status is blank, a number, or one of: {price_words.join(", ")}. A deletion's is one of: {deletion_words.join(", ")}. A block's is {block_words.join(" or ")}.",
  }
}

// Returns none for a deletion.
fn read_charge(row: [Text], columns: Columns) -> Charge? {
  written = cell(row, columns.price)
  words = [written.lower_ascii(), cell(row, columns.status).lower_ascii()]
  is_block = words.any(word => block_words.has(word))
  if words.any(word => deletion_words.has(word)) {
    if is_block { fail Problem { reason: "it's both a block and a deletion." } }
    return none
  }

  if is_block and (written.is_empty() or block_words.has(words[0])) { return :blocked }
  price = prices.read(written)
    else fail Problem { reason: "“{written}” isn't a price such as 0.0125." }
  if is_block { :blocked } else { :priced(price) }
}

fn cell(row: [Text], column: Size?) -> Text {
  (row.get(column else return "") else return "").trim()
}

// As a whole list, the file has taken over by that day, and has begun on this prefix if it lists
// it.
pub spec fn Sheet.has_replaced(self, prefix: Str, from: Date, day: Date) -> Bool {
  day >= from
    and (@lines.is_empty() or any line in @lines { line.from <= day })
    and ((every line in @lines { line.prefix != prefix })
      or any line in @lines { line.prefix == prefix and line.from <= day })
}

// Where a whole list has replaced the old one, a prefix has just the file's prices. Everywhere else
// the file's lines are recorded among the old entries, and nothing is canceled.
pub spec fn Sheet.due_charge(
  self,
  deck: Deck,
  is_complete: Bool,
  from: Date,
  prefix: Str,
  day: Date,
) -> Charge? {
  kept = if is_complete and @has_replaced(prefix, from, day) { Deck {} } else { deck }
  kept.entry_after(@lines, prefix, day)?.charge
}

// A whole list takes over on the day that's asked for, unless none of its rows has begun by then.
pub fn Sheet.takeover(self, from: Date) -> Date {
  claim every day: Date {
    (day >= result)
      == (day >= from and (@lines.is_empty() or any line in @lines { line.from <= day }))
  }

  max(from, @lines.map(line => line.from).min() else from)
}

// A file that `is_complete` is the whole list, so it replaces the old one from its takeover.
pub fn Sheet.edits(self, deck: Deck, is_complete: Bool, from: Date) -> List<Edit> {
  // A file that's refused changes nothing, and any other is taken whole.
  claim if not @problems.is_empty() { result.is_empty() }
  claim if @problems.is_empty() { result.starts_with(@lines.map(line => Edit.put(line))) }

  // Afterward each prefix has the price or the block that's due, on every day.
  claim if edits.applied(deck, result) returns after {
    every prefix: Text, day: Date {
      if @problems.is_empty() {
        after.charge_of(prefix, day) == @due_charge(deck, is_complete, from, prefix, day)
      }
    }
  }

  // Once a whole list has taken over and all its rows have begun, no call is priced by the old one.
  claim if edits.applied(deck, result) returns after {
    every alone: Deck, number: Digits, day: Date {
      if @problems.is_empty()
          and is_complete
          and alone.adds(@lines, Deck {})
          and day >= from
          and every line in @lines { line.from <= day } {
        after.rate(number, day) == alone.rate(number, day)
      }
    }
  } by {
    if @problems.is_empty() and is_complete { has_its_rates(self, deck, from, result) }
  }

  // Nothing else is done, but to relist a whole list's prefixes and delete those that it leaves
  // out.
  claim if not is_complete { result.size <= @lines.size }
  claim every at in @lines.size..result.size { @is_replacement(result[at], deck, from) }

  if not @problems.is_empty() { return [] }
  var changes = @lines.map(line => Edit.put(line))
  if is_complete { changes.append(@replacements(deck, from)) }
  proof has_its_prices(self, deck, is_complete, from, changes)
  changes
}

// Returns the edits that leave a whole list's own prices, once its lines have been put.
fn Sheet.replacements(self, deck: Deck, from: Date) -> List<Edit> {
  claim @are_replacements(result, deck, from)

  takeover = @takeover(from)
  alone = deck_from(@lines)
  var changes = List<Edit>()
  for prefix, listing in alone.listings {
    invariant every change in changes {
      @is_replacement(change, deck, from)
        and alone.listings.has(change.prefix())
        and not _rest.has(change.prefix())
    }

    invariant changes.all_distinct(change => change.prefix())
    invariant every done, _ in alone.listings {
      _rest.has(done) or any change in changes { change.prefix() == done }
    }

    start = max(takeover, listing.history.changes[0].from)
    prove any line in @lines { line.prefix == prefix }
    prove every day: Date {
      listing.history.change_on(day) == alone.entry_of(prefix, day)
    }

    prove every day: Date {
      (day >= listing.history.changes[0].from) == (alone.entry_of(prefix, day) is not none)
    }

    prove every day: Date { (day >= start) == @has_replaced(prefix, from, day) }
    prove @is_replacement(:relist(prefix, start, listing.history), deck, from)
    changes.push(:relist(prefix, start, listing.history))
  }

  for prefix, listing in deck.listings {
    invariant every change in changes {
      @is_replacement(change, deck, from)
        and (alone.listings.has(change.prefix()) or not _rest.has(change.prefix()))
    }

    invariant changes.all_distinct(change => change.prefix())
    invariant every done, _ in alone.listings {
      any change in changes { change.prefix() == done }
    }

    invariant every done, _ in deck.listings {
      every day: Date {
        if not _rest.has(done) and day >= takeover and deck.charge_of(done, day) is not none {
          any change in changes { change.prefix() == done }
        }
      }
    }

    has_future = listing.history.charge_on(takeover) is not none
      or listing.history.next_change(takeover) is not none
    if has_future and not alone.listings.has(prefix) {
      prove @is_replacement(:delete(prefix, takeover), deck, from)
      changes.push(:delete(prefix, takeover))
    }
  }

  prove every line in @lines { alone.listings.has(line.prefix) }

  changes
}

fn deck_from(lines: [Line]) -> Deck {
  claim result.adds(lines, Deck {})
  claim every prefix: Text {
    result.listings.has(prefix) == any line in lines { line.prefix == prefix }
  }

  claim every prefix: Text, day: Date {
    (result.entry_of(prefix, day) is not none)
      == any line in lines { line.prefix == prefix and line.from <= day }
  }

  var built = Deck {}
  for at, line in lines {
    invariant built.adds(lines[..at], Deck {})
    invariant every prefix: Text {
      built.listings.has(prefix) == any done in lines[..at] { done.prefix == prefix }
    }

    invariant every prefix: Text, day: Date {
      (built.entry_of(prefix, day) is not none)
        == any done in lines[..at] { done.prefix == prefix and done.from <= day }
    }

    built.put(line)
  }

  built
}

pub fn write(lines: [Line]) -> Text {
  var writer = csv.Writer.for_people(',')
  writer.write_row(["Prefix", "Destination", "Price", "Effective"])
  for line in lines {
    writer.write_row([line.prefix, line.destination, price_cell(line.charge), "{line.from}"])
  }

  writer.take_text()
}

pub fn price_cell(charge: Charge?) -> Text {
  match charge {
    some(:priced(price)) => prices.text(price)
    some(:blocked) => "blocked"
    none => "delete"
  }
}
