// Why the shifts that a notice's lines make as edits are those that they make in the deck.
part of customers

proof fn puts_its_lines(lines: [Line], changes: [Edit]) {
  require changes.size == lines.size and every at, line in lines { changes[at] == :put(line) }
  claim edits.lines_of(changes) == lines

  if lines.size > 0 {
    puts_its_lines(lines[..lines.size - 1], changes[..lines.size - 1])
  }
}

proof fn are_its_shifts(found: [Shift], deck: Deck, lines: [Line], changes: [Edit], revised: Deck) {
  require changes.size == lines.size and every at, line in lines { changes[at] == :put(line) }
  require revised.adds(lines, deck)
  require edits.applied(deck, changes) returns _
  require shifts.find(deck, Covered {}, changes) == found
  claim every shift in found { shifts.is_real(shift, deck, Covered {}, revised) }
  claim every number: FullNumber, day: Date {
    if revised.charge(number, day) != deck.charge(number, day) {
      any shift in found {
        shifts.describes(shift, deck, Covered {}, revised, number, day)
      }
    }
  }

  edited = edits.applied(deck, changes)
  puts_its_lines(lines, changes)
  prove every prefix: Text, day: Date { edits.only_puts(changes, prefix, day) }
  prove every number: Digits, day: Date {
    edited.longest_match(number, day) == revised.longest_match(number, day)
  }
}

// A shift's example shows it on its first day.
proof fn is_early_price(
  customer: Customer,
  lines: [Line],
  revised: Deck,
  shift: Shift,
  today: Date,
) {
  require revised.adds(lines, customer.deck)
    and shifts.is_real(shift, customer.deck, Covered {}, revised)
  require shift.reprices()
    and time.days_between(today, shift.span.from) < customer.terms.notice_days
  claim customer.is_repriced_early(lines, today)

  (number, day) = (shift.range.example, shift.span.from)
  prove not revised.blocks(number, day)
    and revised.charge(number, day) != customer.deck.charge(number, day)
}
