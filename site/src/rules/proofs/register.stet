// Why an edit that's refused really does make some call cost more: its shift's example does.
part of register

proof fn increase_is_real(shift: Shift, before: Deck, after: Deck) {
  require edits.is_real(shift, before, after) and shift.is_increase()
  claim costs_more(before, after, shift.range.example, shift.span.from)
}
