// Why an import's edits leave each prefix with the price that it should have.
part of sheets

// The edit begins just when the whole list replaces its prefix, and gives that the file's prices.
spec fn Sheet.is_replacement(self, change: Edit, deck: Deck, from: Date) -> Bool {
  is_listed = any line in @lines { line.prefix == change.prefix() }
  (every day: Date {
    (day >= change.from()) == @has_replaced(change.prefix(), from, day)
  })
    and match change {
      :relist(prefix, _, history) => is_listed and every day: Date {
        history.change_on(day) == Deck {}.entry_after(@lines, prefix, day)
      }
      :delete(prefix, _) => not is_listed and deck.listings.has(prefix)
      else => false
    }
}

// There's one for each prefix that's listed, or that would keep a price, and no prefix has two.
spec fn Sheet.are_replacements(self, changes: [Edit], deck: Deck, from: Date) -> Bool {
  (every change in changes { @is_replacement(change, deck, from) })
    and changes.all_distinct(change => change.prefix())
    and (every line in @lines {
      any change in changes { change.prefix() == line.prefix }
    })
    and every prefix: Text, day: Date {
      if @has_replaced(prefix, from, day) and deck.charge_of(prefix, day) is not none {
        any change in changes { change.prefix() == prefix }
      }
    }
}

// A replacement is the last word on its prefix, and until it begins only the lines count.
proof fn has_its_prices(sheet: Sheet, deck: Deck, is_complete: Bool, from: Date, changes: [Edit]) {
  spec rest = changes[sheet.lines.size..]

  require changes.starts_with(sheet.lines.map(line => Edit.put(line)))
  require if is_complete { sheet.are_replacements(rest, deck, from) } else { rest.is_empty() }

  claim if edits.applied(deck, changes) returns after {
    every prefix: Text, day: Date {
      after.charge_of(prefix, day) == sheet.due_charge(deck, is_complete, from, prefix, day)
    }
  }

  puts_just(sheet.lines, changes)
  after = edits.applied(deck, changes)
  prove every prefix: Text, day: Date {
    after.charge_of(prefix, day) == sheet.due_charge(deck, is_complete, from, prefix, day)
  } by {
    is_untouched(Deck {}, sheet.lines, prefix, day)
    if is_complete
        and sheet.has_replaced(prefix, from, day)
        and rest.find_where(change => change.prefix() == prefix) is some(at) {
      prove edits.is_last_word(changes, sheet.lines.size + at)
      prove edits.is_in_effect(rest[at], after)
      prove sheet.is_replacement(rest[at], deck, from)
    } else {
      prove edits.only_puts(changes, prefix, day)
    }
  }
}

// When all its rows have begun, a whole list has replaced every prefix.
proof fn has_its_rates(sheet: Sheet, deck: Deck, from: Date, changes: [Edit]) {
  require changes.starts_with(sheet.lines.map(line => Edit.put(line)))
  require sheet.are_replacements(changes[sheet.lines.size..], deck, from)
  claim if edits.applied(deck, changes) returns after {
    every alone: Deck, number: Digits, day: Date {
      if alone.adds(sheet.lines, Deck {})
          and day >= from
          and every line in sheet.lines { line.from <= day } {
        after.rate(number, day) == alone.rate(number, day)
      }
    }
  }

  has_its_prices(sheet, deck, true, from, changes)
  after = edits.applied(deck, changes)
  prove every alone: Deck, number: Digits, day: Date {
    if alone.adds(sheet.lines, Deck {})
        and day >= from
        and every line in sheet.lines { line.from <= day } {
      after.rate(number, day) == alone.rate(number, day)
    }
  } by {
    prove every prefix: Text { sheet.has_replaced(prefix, from, day) }
    prove every prefix: Text { after.charge_of(prefix, day) == alone.charge_of(prefix, day) }
  }
}

// Edits that begin with these lines, and put no others, put just these.
proof fn puts_just(lines: [Line], changes: [Edit]) {
  require lines.size <= changes.size
  require every at, change in changes {
    if at < lines.size { change == :put(lines[at]) } else { change is not :put(_) }
  }

  claim edits.lines_of(changes) == lines

  if changes.is_empty() { return }
  puts_just(lines[..min(lines.size, changes.size - 1)], changes[..changes.size - 1])
}

// Lines change no prefix but their own.
proof fn is_untouched(deck: Deck, lines: [Line], prefix: Text, day: Date) {
  claim if every line in lines { line.prefix != prefix } {
    deck.entry_after(lines, prefix, day) == deck.entry_of(prefix, day)
  }

  if not lines.is_empty() { is_untouched(deck, lines[..lines.size - 1], prefix, day) }
}
