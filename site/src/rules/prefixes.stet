// Reads the prefix that a rate is for. That's stricter than reading a dialed number, since
// "4471-4479" means nine prefixes, and not 44714479.
import ./countries
import ./digits { Digits }

// The digits may be broken only once, straight after the country code, as in "+1 (876)".
pub fn read(text: Str) -> Digits? {
  prefix = try digits.read(text)
  code = countries.of(prefix)?.code else prefix
  after_code = try text.cut_text(code).1
  if after_code.contains(prefix[code.size..]) { prefix } else { none }
}

// Adds some advice to the complaint about a refused prefix, if it may be several.
pub fn explain(complaint: Str, text: Str) -> Text {
  runs = text.bytes.split_where(byte => not byte.is_digit()).count(run => not run.is_empty())

  // A spreadsheet turns one long prefix into a float, such as 4.4E+11.
  if runs < 2 or text.to_float() is not none { return complaint }
  "{complaint} Its digits may be broken only straight after the country code, and each prefix needs its own row."
}

// A code that isn't listed has no known end, so its prefixes can't be broken at all.
expect read("9991") == some("9991")
expect read("999-1") is none

// This can't be told from a range.
expect read("44-45") == some("4445")

// Only a dialed number drops this zero.
expect read("+44 (0)") == some("440")
