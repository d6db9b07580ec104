// Helpers that the rules' tests share.
import time { Date }
import ./customers { Terms }
import ./deck { Deck, Line }
import ./digits { Digits }
import ./edits { Edit }
import ./history { History }
import ./prices { Amount, Price }
import ./register { Register }
import ./routing { Choice, Supplier }

// Tests count their days from January 1, 2027.
pub fn day(number: Int) -> Date {
  Date.of(2027, 1, 1)?.plus_days(number) else panic("that day is out of range")
}

// With no price, the line deletes its prefix.
pub fn priced(prefix: Digits, from: Int, price: Price?) -> Line {
  Line { prefix, from: day(from), charge: price.map(amount => :priced(amount)) }
}

pub fn block(prefix: Digits, from: Int) -> Line {
  Line { prefix, from: day(from), charge: :blocked }
}

// Builds a deck from rows of a prefix, a day and a price.
pub fn deck_of(rows: [(Digits, Int, Price?)]) -> Deck {
  var built = Deck {}
  for (prefix, from, price) in rows { built.put(priced(prefix, from, price)) }
  built
}

// Generated lines have few digits, days and prices, so that they often overlap and tie.
pub type SmallDigit = Int where 1 <= it <= 2
pub type SmallDay = Int where 0 <= it <= 5
pub type SmallCents = Int where 0 <= it <= 4

// A line that has no cents is a block or else a deletion.
pub data SmallLine {
  second: SmallDigit?,
  third: SmallDigit?,
  from: SmallDay,
  cents: SmallCents?,
  blocks: Bool,
}

pub fn SmallLine.line(self) -> Line {
  var prefix = "9"
  for digit in [@second, @third] {
    if digit is some(value) { prefix.add("{value}") }
  }

  if @blocks and @cents is none { return block(prefix, @from) }
  priced(prefix, @from, @cents.map(cents => Price(Amount.units(cents * 10_000))))
}

pub fn small_deck(lines: [SmallLine]) -> Deck {
  var built = Deck {}
  for small in lines { built.put(small.line()) }
  built
}

// `relist` has the prefix and the day of its first line, and the days and prices of the rest.
pub type SmallEdit =
  | put(SmallLine)
  | delete(SmallLine)
  | erase(SmallLine)
  | relist(SmallLine, List<SmallLine>)

pub fn SmallEdit.full(self) -> Edit {
  match self {
    :put(small) => :put(small.line())
    :delete(small) => :delete(small.line().prefix, small.line().from)
    :erase(small) => :erase(small.line().prefix, small.line().from)
    :relist(small, rows) => {
      var history = History()
      for row in rows { history.put(row.line().change()) }

      :relist(small.line().prefix, small.line().from, history)
    }
  }
}

// These reach every range that small lines can make.
pub const small_numbers: List<Digits> = [
  "90000", "91000", "91100", "91200", "92000", "92100", "92200", "80000",
]

// Names the suppliers "A", "B" and so on.
pub fn suppliers_of(decks: [Deck]) -> List<Supplier> {
  List.filled_by(decks.size, id => Supplier {
    id,
    name: "{Char('A' + u8(id % 26))}",
    deck: decks[id],
  })
}

pub table SmallChoice | ids: Choice {
  every_one           | none
  north               | some([1])
  south               | some([2])
  both                | some([1, 2])
}

pub type ListId = Int where 1 <= it <= 4

// Suppliers North and South have the ids 1 and 2, and customers Lumen and Harbor have 3 and 4.
pub data SmallRegister { lines: List<(ListId, SmallLine)>, lumen: SmallChoice, harbor: SmallChoice }

pub fn SmallRegister.full(self) -> Register {
  var built = Register()
  for name in ["North", "South"] { _ = built.save_supplier(none, name) }
  for (name, choice) in [("Lumen", @lumen), ("Harbor", @harbor)] {
    id = built.save_customer(none, name, Terms { notice_days: 2 })
    built.choose_suppliers(id, choice.ids)
  }

  for (list, small) in @lines { built.revise(list, [:put(small.line())], day(0), true) }
  built
}

// A plain model of what a call costs one of the register's customers, counted from 0.
pub fn model_cost(register: Register, customer: Int, number: Digits, on: Date) -> Price? {
  ids = register.customers[customer].choice else register.suppliers.map(it => it.id)
  ids.filter_map(id => register.deck(id)?.price(number, on)).min()
}

pub table CountryCode | text: Str {
  america             | "1"
  russia              | "7"
  britain             | "44"
  nigeria             | "234"
}

pub table Lead | text: Str {
  bare         | ""
  plus         | "+"
  bracket      | "(+"
  zeros        | "00"
  spaced_zeros | "00 "
}

pub table Gap | text: Str {
  hyphen      | "-"
  space       | " "
  wide        | " - "
  bracket     | " ("
  no_break    | "\u{a0}"
}

// These digits are in the country codes too, so that a code can appear again further on.
pub type LocalDigit = Int where 1 <= it <= 4
pub type LocalDigits = List<LocalDigit> where it.size <= 6
pub type Place = Int where 0 <= it <= 5
pub type Breaks = List<Place> where it.size <= 2

// A prefix that's written with a gap after each of the digits that `breaks` counts from 0.
pub data SpacedPrefix { lead: Lead, code: CountryCode, rest: LocalDigits, gap: Gap, breaks: Breaks }

pub fn SpacedPrefix.digits(self) -> Text { @code.text + @rest.map(digit => "{digit}").join("") }

pub fn SpacedPrefix.text(self) -> Text {
  var written: Text = @lead.text
  for at, digit in @digits().bytes {
    written.add("{Char(digit)}{if @breaks.any(place => place == at) { @gap.text } else { "" }}")
  }

  written
}

// A gap after the last digit breaks nothing.
pub fn SpacedPrefix.is_one_prefix(self) -> Bool {
  @breaks.all(at => at + 1 == @code.text.size or at + 1 >= @digits().size)
}
