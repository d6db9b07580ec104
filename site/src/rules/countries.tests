import ./fixtures { CountryCode, Lead }

expect read_dialed("(+44) (0) 1234567890123") == some("441234567890123")
expect read_dialed("+999 (0) 1") == some("99901")
expect read_dialed("(0) 20 7946") is none

// How a zero is written, and the digits that are dialed for it if it follows the country code.
table Zero | text: Str   | after_code: Str | elsewhere: Str {
  tight    | "(0)"       | ""              | "0"
  spaced   | " (0) "     | ""              | "0"
  padded   | "-( 0 )-"   | ""              | "0"
  no_break | "\u{a0}(0)" | ""              | "0"
  twice    | "(0)(0)"    | "0"             | "00"
  leading  | " (0) 0"    | "0"             | "00"
  bare     | " 0"        | "0"             | "0"
  in_area  | " (02) "    | "02"            | "02"
  doubled  | " (00) "    | "00"            | "00"
}

type Place = Int where 1 <= it <= 6

test "the only digit that's dropped from a number is a lone zero in brackets after its country code" (
  lead: Lead,
  code: CountryCode,
  place: Place,
) {
  plain = "{code.text}7012345678"
  for zero in Zero.all {
    (head, tail) = (plain[..place], plain[place..])
    dialed = if head == code.text { zero.after_code } else { zero.elsewhere }
    expect read_dialed("{lead.text}{head}{zero.text}{tail}") == some("{head}{dialed}{tail}")
  }
}
