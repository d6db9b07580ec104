import ./fixtures { SmallDay, SmallLine, day, deck_of, small_deck, small_numbers }

test "the longest prefix wins, even if it's the cheaper one" {
  uk = deck_of([("4477", 0, 0.01), ("44", 0, 0.02), ("447", 0, 0.05)])
  expect uk.rate("447700900123", day(0)) == Rate { prefix: "4477", price: 0.01 }
  expect uk.rate("447800900123", day(0)) == Rate { prefix: "447", price: 0.05 }
  expect uk.rate("442079460000", day(0)) == Rate { prefix: "44", price: 0.02 }
  expect uk.rate("4", day(0)) is none
  expect uk.rate("3344", day(0)) is none
}

test "a prefix counts from its first day until the day that it's deleted" {
  uk = deck_of([("447", 20, none), ("447", 10, 0.05), ("44", 0, 0.02)])
  expect [-1, 9, 10, 19, 20].map(number => uk.price("4477", day(number)))
    == [none, some(0.02), some(0.05), some(0.05), some(0.02)]
}

test "a line that's put between two others lasts until the later one" {
  uk = deck_of([("44", 0, 0.02), ("44", 9, 0.04), ("44", 5, 0.03)])
  expect [4, 5, 8, 9, 999].map(number => uk.price_of("44", day(number)))
    == [some(0.02), some(0.03), some(0.03), some(0.04), some(0.04)]
}

// The model reads the lines as they were entered, and shares nothing with the deck.
fn model_price(lines: [Line], number: Str, on: Date) -> Price? {
  var best: Line? = none
  for at, line in lines {
    if line.from > on or line.price is none or not number.starts_with(line.prefix) { continue }
    is_replaced = any other_at, other in lines {
      other.prefix == line.prefix and other.from <= on and (other.from, other_at) > (line.from, at)
    }

    if not is_replaced and line.prefix.size > (best?.prefix.size else 0) { best = line }
  }

  (try best).price
}

test "a deck agrees with a plain reading of its lines" (lines: List<SmallLine>, on: SmallDay) {
  built = small_deck(lines)
  for number in small_numbers {
    expect built.price(number, day(on)) == model_price(lines.map(it => it.line()), number, day(on))
  }
}

test "forgetting the past changes no rate from that day on" (
  lines: List<SmallLine>,
  today: SmallDay,
) {
  before = small_deck(lines)
  var after = copy before
  after.forget_before(day(today))
  for number in small_numbers {
    for on in today..=6 {
      expect after.rate(number, day(on)) == before.rate(number, day(on))
    }
  }
}
