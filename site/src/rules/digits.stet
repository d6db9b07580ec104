// Dialed numbers and their prefixes, which both begin with the country code.

// No international number is longer than this (ITU-T E.164).
pub const max_size = 15

pub type Digits = Text
  where 1 <= it.size <= max_size and it.bytes.all(byte => byte.is_digit()), "must be 1 to 15 digits"

// A number of the greatest length. A shorter one is priced as it would be with more digits on its
// end, unless it stops partway through a listed prefix.
pub type FullNumber = Digits where it.size == max_size

// Reads digits as people write them, such as "+44 (20) 7946" or "0044 20". No country code begins
// with a zero, so a national number such as "020 7946" is refused. For a rate's prefix, use
// `prefixes.read`, since this would run a range of them together. For a number that someone
// types, use `countries.read_dialed`.
pub fn read(text: Str) -> Digits? {
  var compact = ""
  for character in text.chars {
    is_spacing = character.is_space() or character is '-' | '(' | ')' | '\u{a0}'
    if not is_spacing { compact.push_char(character) }
  }

  bare = compact.strip_prefix("+") else compact.strip_prefix("00") else compact
  if bare.starts_with("0") { return none }
  Digits.of(bare)
}

pub fn extended(start: Digits, digit: Int) -> Digits {
  require start.size < max_size and 0 <= digit <= 9

  var longer: Text = start
  longer.push(Ascii('0' + u8(digit)))
  longer
}
