import ./history { Charge }
import ./fixtures { SmallEdit, day, deck_of }

test "a later price doesn't bring a deleted prefix back" {
  uk = deck_of([("44", 0, 0.02), ("44", 9, 0.03)])
  expect applied(uk, [:delete("44", day(3))]) == deck_of([("44", 0, 0.02), ("44", 3, none)])
  expect applied(uk, [:delete("44", day(0))]) == Deck {}
}

// The model keeps a plain list of entries, and shares nothing with the deck.
fn model_charge(entries: [Line], prefix: Str, on: Date) -> Charge? {
  line = try entries.filter(it => it.prefix == prefix and it.from <= on).max_by(it => it.from)
  line.charge
}

test "any mix of edits agrees with a plain list of entries" (changes: List<SmallEdit>) {
  made = changes.map(change => change.full())
  var entries = List<Line>()
  for change in made {
    match change {
      :put(line) => {
        entries.retain(it => it.prefix != line.prefix or it.from != line.from)
        entries.push(line)
      }
      :delete(prefix, from) => {
        entries.retain(it => it.prefix != prefix or it.from < from)
        if model_charge(entries, prefix, from) is not none {
          entries.push(Line { prefix, from, charge: none })
        }
      }
      :erase(prefix, from) => entries.retain(it => it.prefix != prefix or it.from != from)
      :relist(prefix, from, history) => {
        rows = history.changes.map(it => Line { prefix, from: it.from, charge: it.charge })

        entries.retain(it => it.prefix != prefix or it.from < from)
        entries.extend(rows.filter(it => it.from >= from))
        charge = model_charge(rows, prefix, from)
        if model_charge(entries, prefix, from) != charge {
          entries.push(Line { prefix, from, charge })
        }
      }
    }
  }

  after = applied(Deck {}, made)
  for change in made {
    for on in 0..=6 {
      expect after.charge_of(change.prefix(), day(on))
        == model_charge(entries, change.prefix(), day(on))
    }
  }
}
