import ./history { Charge }
import ./fixtures {
  SmallDay, SmallEdit, SmallLine, block, day, deck_of, priced, small_deck, small_numbers,
}

fn match_text(matched: Match?) -> Text { matched.map(it => "{it.prefix}") else "nothing" }

fn summary(before: Deck, change: Edit) -> List<Text> {
  shifts(before, [change]).map(shift => {
    "{shift.range.prefix} from {shift.span.from}: {match_text(shift.before)} to {match_text(shift.after)}"
  })
}

test "a deleted prefix falls back to the longest broader one in force, as that changes" {
  uk = deck_of([("44", 0, 0.02), ("447", 8, 0.05), ("4477", 0, 0.01), ("44770", 0, 0.3)])
  expect summary(uk, :delete("4477", day(3)))
    == ["4477 from 2027-01-04: 4477 to 44", "4477 from 2027-01-09: 4477 to 447"]
  expect summary(uk, :delete("44", day(3)))
    == ["44 from 2027-01-04: 44 to nothing", "447 from 2027-01-04: 44 to nothing"]
}

test "a later price doesn't bring a deleted prefix back" {
  uk = deck_of([("44", 0, 0.02), ("44", 9, 0.03)])
  expect applied(uk, [:delete("44", day(3))]) == deck_of([("44", 0, 0.02), ("44", 3, none)])
  expect applied(uk, [:delete("44", day(0))]) == Deck {}
}

test "deleting a cheap prefix, or canceling a cut, is an increase" {
  uk = deck_of([("44", 0, 0.02), ("44", 6, 0.015), ("4420", 0, 0.01)])
  expect early_increase(shifts(uk, [:delete("4420", day(6))]), day(7)) is not none
  expect early_increase(shifts(uk, [:delete("4420", day(7))]), day(7)) is none
  expect early_increase(shifts(uk, [:erase("44", day(6))]), day(7)) is not none
}

test "a block needs no notice, and ending it is an increase only above the last price" {
  before = deck_of([("44", 0, 0.02), ("44", 4, 0.03)])
  expect early_increase(shifts(before, [:put(block("447", 2))]), day(7)) is none

  uk = applied(before, [:put(block("447", 2))])
  expect early_increase(shifts(uk, [:delete("447", day(6))]), day(7)) is not none
  expect early_increase(shifts(uk, [:erase("447", day(2))]), day(7)) is not none
  expect early_increase(shifts(uk, [:put(priced("447", 6, 0.02))]), day(7)) is none
}

// The model keeps a plain list of entries, and shares nothing with the deck.
fn model_charge(entries: [Line], prefix: Str, on: Date) -> Charge? {
  line = try entries.filter(it => it.prefix == prefix and it.from <= on).max_by(it => it.from)
  line.charge
}

test "any mix of edits agrees with a plain list of entries" (changes: List<SmallEdit>) {
  made = changes.map(change => change.full())
  var entries = List<Line>()
  for change in made {
    match change {
      :put(line) => {
        entries.retain(it => it.prefix != line.prefix or it.from != line.from)
        entries.push(line)
      }
      :delete(prefix, from) => {
        entries.retain(it => it.prefix != prefix or it.from < from)
        if model_charge(entries, prefix, from) is not none {
          entries.push(Line { prefix, from, charge: none })
        }
      }
      :erase(prefix, from) => entries.retain(it => it.prefix != prefix or it.from != from)
      :relist(prefix, from, history) => {
        rows = history.changes.map(it => Line { prefix, from: it.from, charge: it.charge })

        entries.retain(it => it.prefix != prefix or it.from < from)
        entries.extend(rows.filter(it => it.from >= from))
        charge = model_charge(rows, prefix, from)
        if model_charge(entries, prefix, from) != charge {
          entries.push(Line { prefix, from, charge })
        }
      }
    }
  }

  after = applied(Deck {}, made)
  for change in made {
    for on in 0..=6 {
      expect after.charge_of(change.prefix(), day(on))
        == model_charge(entries, change.prefix(), day(on))
    }
  }
}

test "an early increase is found just when some number's price goes up early" (
  lines: List<SmallLine>,
  changes: List<SmallEdit>,
  allowed: SmallDay,
) {
  before = small_deck(lines)
  made = changes.map(change => change.full())
  after = applied(before, made)
  goes_up = any number in small_numbers {
    any on in 0..allowed {
      day(0).through(day(on)).filter_map(it => before.price(number, it)).last() is some(was)
        and after.price(number, day(on)) is some(now)
        and now > was
    }
  }

  expect (early_increase(shifts(before, made), day(allowed)) is not none) == goes_up
}
