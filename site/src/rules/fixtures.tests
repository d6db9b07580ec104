// Helpers that the rules' tests share.
import time { Date }
import ./deck { Deck, Line }
import ./digits { Digits }
import ./prices { Amount, Price }
import ./routing { Supplier }

// Tests count their days from January 1, 2027.
pub fn day(number: Int) -> Date {
  Date.of(2027, 1, 1)?.plus_days(number) else panic("that day is out of range")
}

// Builds a deck from rows of a prefix, a day and a price.
pub fn deck_of(rows: [(Digits, Int, Price?)]) -> Deck {
  var built = Deck {}
  for (prefix, from, price) in rows { built.put(Line { prefix, from: day(from), price }) }
  built
}

// Generated lines have few digits, days and prices, so that they often overlap and tie.
pub type SmallDigit = Int where 1 <= it <= 2
pub type SmallDay = Int where 0 <= it <= 5
pub type SmallCents = Int where 0 <= it <= 4
pub data SmallLine { second: SmallDigit?, third: SmallDigit?, from: SmallDay, cents: SmallCents? }

pub fn SmallLine.line(self) -> Line {
  var prefix = "9"
  for digit in [@second, @third] {
    if digit is some(value) { prefix.add("{value}") }
  }

  Line { prefix, from: day(@from), price: @cents.map(cents => Price(Amount.units(cents * 10_000))) }
}

pub fn small_deck(lines: [SmallLine]) -> Deck {
  var built = Deck {}
  for small in lines { built.put(small.line()) }
  built
}

// These reach every range that small lines can make.
pub const small_numbers: List<Digits> = [
  "90000", "91000", "91100", "91200", "92000", "92100", "92200", "80000",
]

// Names the suppliers "A", "B" and so on.
pub fn suppliers_of(decks: [Deck]) -> List<Supplier> {
  List.filled_by(decks.size, id => Supplier {
    id,
    name: "{Char('A' + u8(id % 26))}",
    deck: decks[id],
  })
}
