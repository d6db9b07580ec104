// Why an edit that's refused really does make some call cost more: its shift's example does.
part of register

proof fn increase_is_real(shift: Shift, before: Customer, after: Deck) {
  require edits.is_real(shift, before.deck, before.covered_prices, after) and shift.is_increase()
  claim costs_more(before, after, shift.range.example, shift.span.from)
}

proof fn increase_is_seen(
  shifts: [Shift],
  before: Customer,
  after: Deck,
  first_allowed: Date,
  number: Digits,
  day: Date,
) {
  require every shift in shifts { not shift.is_increase() or shift.span.from >= first_allowed }
  require after.longest_match(number, day) == before.deck.longest_match(number, day)
    or any shift in shifts {
      edits.describes(shift, before.deck, before.covered_prices, after, number, day)
    }

  claim day >= first_allowed or not costs_more(before, after, number, day)
}
