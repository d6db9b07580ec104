// Why looking for an increase among the shifts finds every call that costs more, and no other.
part of register

proof fn increase_is_real(shift: Shift, before: Deck, after: Deck) {
  require edits.is_real(shift, before, after) and shift.is_increase()
  claim costs_more(before, after, shift.range.example, shift.span.from)

  prove edits.describes(shift, before, after, shift.range.example, shift.span.from)
}

proof fn increase_is_found(found: [Shift], before: Deck, after: Deck, number: Digits, day: Date) {
  require if after.rate(number, day) != before.rate(number, day) {
    any shift in found { edits.describes(shift, before, after, number, day) }
  }

  claim if costs_more(before, after, number, day) {
    any shift in found { shift.is_increase() and shift.span.from <= day }
  }
}
