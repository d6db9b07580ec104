// Why an edit with no early increase among its shifts makes no call cost more.
part of register

proof fn increase_is_seen(
  found: [Shift],
  before: Customer,
  after: Deck,
  first_allowed: Date,
  number: Digits,
  day: Date,
) {
  require every shift in found { not shift.is_increase() or shift.span.from >= first_allowed }
  require after.longest_match(number, day) == before.deck.longest_match(number, day)
    or any shift in found {
      shifts.describes(shift, before.deck, before.covered_prices, after, number, day)
    }

  claim day >= first_allowed or not costs_more(before, after, number, day)
}
