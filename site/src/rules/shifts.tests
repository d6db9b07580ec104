import ./fixtures {
  SmallDay, SmallEdit, SmallLine, block, day, deck_of, priced, small_deck, small_numbers,
}

fn shifts_of(deck: Deck, changes: [Edit]) -> List<Shift> { find(deck, Covered {}, changes) }

fn match_text(matched: Match?) -> Text { matched.map(it => "{it.prefix}") else "nothing" }

fn summary(before: Deck, change: Edit) -> List<Text> {
  shifts_of(before, [change]).map(shift => {
    "{shift.range.prefix} from {shift.span.from}: {match_text(shift.before)} to {match_text(shift.after)}"
  })
}

test "a deleted prefix falls back to the longest broader one in force, as that changes" {
  uk = deck_of([("44", 0, 0.02), ("447", 8, 0.05), ("4477", 0, 0.01), ("44770", 0, 0.3)])
  expect summary(uk, :delete("4477", day(3)))
    == ["4477 from 2027-01-04: 4477 to 44", "4477 from 2027-01-09: 4477 to 447"]
  expect summary(uk, :delete("44", day(3)))
    == ["44 from 2027-01-04: 44 to nothing", "447 from 2027-01-04: 44 to nothing"]
}

test "deleting a cheap prefix, or canceling a cut, is an increase" {
  uk = deck_of([("44", 0, 0.02), ("44", 6, 0.015), ("4420", 0, 0.01)])
  expect early_increase(shifts_of(uk, [:delete("4420", day(6))]), day(7)) is not none
  expect early_increase(shifts_of(uk, [:delete("4420", day(7))]), day(7)) is none
  expect early_increase(shifts_of(uk, [:erase("44", day(6))]), day(7)) is not none
}

test "a block needs no notice, and ending it is an increase only above the last price" {
  before = deck_of([("44", 0, 0.02), ("44", 4, 0.03)])
  expect early_increase(shifts_of(before, [:put(block("447", 2))]), day(7)) is none

  uk = applied(before, [:put(block("447", 2))])
  expect early_increase(shifts_of(uk, [:delete("447", day(6))]), day(7)) is not none
  expect early_increase(shifts_of(uk, [:erase("447", day(2))]), day(7)) is not none
  expect early_increase(shifts_of(uk, [:put(priced("447", 6, 0.02))]), day(7)) is none
}

test "an early increase is found just when some number's price goes up early" (
  lines: List<SmallLine>,
  changes: List<SmallEdit>,
  allowed: SmallDay,
) {
  before = small_deck(lines)
  made = changes.map(change => change.full())
  after = applied(before, made)
  goes_up = any number in small_numbers {
    any on in 0..allowed {
      day(0).through(day(on)).filter_map(it => before.price(number, it)).last() is some(was)
        and after.price(number, day(on)) is some(now)
        and now > was
    }
  }

  expect (early_increase(shifts_of(before, made), day(allowed)) is not none) == goes_up
}
