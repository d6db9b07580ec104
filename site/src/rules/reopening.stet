// A blocked range is held to its last price, which the list usually still shows. But a block can
// cover that price up, by being dated back over it or by taking its day. It's then kept here, or
// blocking and reopening would get around the notice period.
import time { Date }
import ./days { Span }
import ./deck { Deck }
import ./digits { Digits }
import ./edits { Shift }
import ./prices { Price }
import ./quotes

// The last price of a range that has been blocked since this day.
pub data Covered { prefix: Digits, since: Date, price: Price }

// Returns the prices that the blocks among these shifts cover up, of those that a notice given
// today protects.
pub fn covered_by(
  shifts: [Shift],
  deck: Deck,
  revised: Deck,
  today: Date,
  first_allowed: Date,
) -> List<Covered> {
  var found = List<Covered>()
  for shift in shifts {
    if shift.after?.charge != :blocked or shift.span.from >= first_allowed { continue }
    day = max(shift.span.from, today)
    price = deck.last_price(shift.range.example, day) else continue
    if revised.last_price(shift.range.example, day) is some(shown) and shown <= price { continue }
    found.push(Covered { prefix: shift.range.prefix, since: shift.span.from, price })
  }

  found
}

// The number has had no price since the block, so this is still its last.
pub spec fn Covered.is_last(self, deck: Deck, number: Digits, day: Date) -> Bool {
  number.starts_with(@prefix) and @since <= day and every on: Date {
    if @since <= on <= day { deck.rate(number, on) is none }
  }
}

// On that day, the shift takes its example above this price, which was still its last.
pub spec fn Covered.is_exceeded(self, shift: Shift, deck: Deck, day: Date) -> Bool {
  shift.span.has(day)
    and @is_last(deck, shift.range.example, day)
    and shift.after?.charge is some(:priced(now))
    and now > @price
}

// Returns the part of a shift that reopens a range above this price, if any does.
pub fn Covered.increase_in(self, shift: Shift, deck: Deck) -> Shift? {
  claim if result is some(part) { @is_exceeded(shift, deck, part.span.from) }
  claim every day: Date {
    if @is_exceeded(shift, deck, day) { result is some(part) and part.span.from <= day }
  }

  number = shift.range.example
  if not number.starts_with(@prefix) or (try shift.after?.charge.price()) <= @price { return none }
  span = try shift.span.overlap(Span { from: @since, until: none })
  is_repriced = quotes.timeline(deck, [], number, @since)
    .any(period => period.span.from <= span.from and period.quote.sell is not none)
  if is_repriced { none } else { Shift { ..shift, span, last_price: @price } }
}
