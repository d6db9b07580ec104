// The country codes. They name ranges, shape examples and say where the code ends in a number or a
// prefix that someone wrote. No number's price depends on them.
import csv
import unicode
import ./digits { Digits }

pub type NumberSize = Int where 1 <= it <= digits.max_size

// `usual_size` is how many digits its numbers tend to have, with the code.
pub data Country { key code: Digits, name: Text, usual_size: NumberSize }
Country is csv.Csv

const source: Str = embed "countries.csv"
const by_code: Map<Text, Country> = read_table()

fn read_table() -> Map<Text, Country> {
  rows = csv.decode<Country>(source, ',') catch _ { panic("countries.csv is malformed") }
  Map.of(rows, country => (country.code, country))
}

// No code has over three digits, and none is the start of another.
pub fn of(number: Str) -> Country? {
  for size in 1..=3 {
    if by_code.get(number.first_bytes(size)) is some(country) { return country }
  }

  none
}

pub fn usual_size(number: Str) -> NumberSize { of(number)?.usual_size else 12 }

// Writes a number or a prefix with its country code set apart, as in "+44 7700900123".
pub fn dialed(number: Str) -> Text {
  code = of(number)?.code else number
  "+{code} {number[code.size..]}".trim()
}

expect dialed("447700900123") == "+44 7700900123"
expect dialed("1876") == "+1 876"
expect dialed("234") == "+234"
expect dialed("999123") == "+999123"

// Reads a dialed number. The "(0)" in "+44 (0) 20" is only dialed from inside the country, so it's
// dropped. Any other zero is part of the number, as Italy's is.
pub fn read_dialed(text: Str) -> Digits? {
  compact = unicode.words(text).join("")
  if compact.cut_text("(0)") is (before, some(after))
      and digits.read(before) is some(code)
      and by_code.has(code) {
    return digits.read("{code}{after}")
  }

  digits.read(text)
}

test "no country's code hides another's" {
  for code, country in by_code { expect of(code) == country }
}
