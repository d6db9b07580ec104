import ./fixtures { SmallDay, SmallLine, block, day, deck_of, priced, small_deck, small_numbers }

test "the longest prefix wins, even if it's the cheaper one" {
  uk = deck_of([("4477", 0, 0.01), ("44", 0, 0.02), ("447", 0, 0.05)])
  expect uk.rate("447700900123", day(0)) == Rate { prefix: "4477", price: 0.01 }
  expect uk.rate("447800900123", day(0)) == Rate { prefix: "447", price: 0.05 }
  expect uk.rate("442079460000", day(0)) == Rate { prefix: "44", price: 0.02 }
  expect uk.rate("4", day(0)) is none
  expect uk.rate("3344", day(0)) is none
}

test "a prefix counts from its first day until the day that it's deleted" {
  uk = deck_of([("447", 20, none), ("447", 10, 0.05), ("44", 0, 0.02)])
  expect [-1, 9, 10, 19, 20].map(number => uk.price("4477", day(number)))
    == [none, some(0.02), some(0.05), some(0.05), some(0.02)]
}

test "a line that's put between two others lasts until the later one" {
  uk = deck_of([("44", 0, 0.02), ("44", 9, 0.04), ("44", 5, 0.03)])
  expect [4, 5, 8, 9, 999].map(number => uk.price("44", day(number)))
    == [some(0.02), some(0.03), some(0.03), some(0.04), some(0.04)]
}

test "a blocked prefix doesn't fall back, and a longer one keeps its price" {
  var uk = deck_of([("44", 0, 0.02), ("4470", 0, 0.2), ("447", 9, 0.05)])
  uk.put(block("447", 5))
  expect [4, 5, 8, 9].map(number => uk.price("4477", day(number)))
    == [some(0.02), none, none, some(0.05)]
  expect uk.longest_match("4477", day(5)) == Match { prefix: "447", charge: :blocked }
  expect uk.price("44701", day(5)) == some(0.2)
  expect uk.fallback("4470", day(5)) == Match { prefix: "447", charge: :blocked }
}

test "only a block takes more room than a price did" {
  var uk = deck_of([("44", 0, 0.02)])
  uk.put(block("44", 1))
  expect json.encode(uk.listings["44"].history)
    == `{"changes":[{"from":"2027-01-01","price":0.020000},{"from":"2027-01-02","is_blocked":true}]}`
}

test "a line is stored with just the fields that it needs, and reads back" {
  lines = [
    priced("44", 0, 0.02),
    Line { ..block("44", 1), destination: "UK" },
    priced("44", 2, none),
  ].list()
  text = [
    `[{"prefix":"44","from":"2027-01-01","price":0.020000},`,
    `{"prefix":"44","from":"2027-01-02","is_blocked":true,"destination":"UK"},`,
    `{"prefix":"44","from":"2027-01-03"}]`,
  ].join("")
  expect json.encode(lines) == text and json.try_decode<List<Line>>(text) == lines
}

test "a stored entry or line that's both a price and a block is refused" {
  both = `{"prefix":"44","from":"2027-01-01","price":0.02,"is_blocked":true}`
  expect json.try_decode<Line>(both) is none and json.try_decode<Change>(both) is none
}

// The model reads the lines as they were entered, and shares nothing with the deck.
fn model_price(lines: [Line], number: Str, on: Date) -> Price? {
  var best: Line? = none
  for at, line in lines {
    if line.from > on or line.charge is none or not number.starts_with(line.prefix) { continue }
    is_replaced = any other_at, other in lines {
      other.prefix == line.prefix and other.from <= on and (other.from, other_at) > (line.from, at)
    }

    if not is_replaced and line.prefix.size > (best?.prefix.size else 0) { best = line }
  }

  if best?.charge is some(:priced(price)) { price } else { none }
}

test "a deck agrees with a plain reading of its lines" (lines: List<SmallLine>, on: SmallDay) {
  built = small_deck(lines)
  for number in small_numbers {
    expect built.price(number, day(on)) == model_price(lines.map(it => it.line()), number, day(on))
  }
}

test "forgetting the past changes no rate from that day on" (
  lines: List<SmallLine>,
  today: SmallDay,
) {
  before = small_deck(lines)
  var after = copy before
  after.forget_before(day(today))
  for number in small_numbers {
    for on in today..=6 {
      expect after.longest_match(number, day(on)) == before.longest_match(number, day(on))
    }
  }
}
