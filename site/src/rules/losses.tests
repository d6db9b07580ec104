import ./fixtures { SmallDay, SmallLine, day, deck_of, small_deck, small_numbers, suppliers_of }
import ./prices
import ./quotes { Quote }

fn find_in(selling: Deck, suppliers: [Supplier], since: Date) -> List<Loss> {
  find(selling, Costs(suppliers, ranges.listed_in(Deck {}, suppliers), since))
}

fn report(selling: Deck, supplier_decks: [Deck]) -> List<Text> {
  find_in(selling, suppliers_of(supplier_decks), day(0)).map(loss => {
    until = if loss.span.until is some(end) { "{end}" } else { "" }
    "{loss.range.example} {loss.span.from}..{until} {prices.text(loss.per_minute())}"
  })
}

test "a broad selling price hides a costly narrower range, but not the cheap one inside that" {
  supplier = deck_of([("44", 0, 0.01), ("447", 0, 0.05), ("4473", 0, 0.015)])
  expect report(deck_of([("44", 0, 0.02)]), [supplier]) == ["447445678901 2027-01-01.. 0.0300"]
}

test "a loss can lie where two suppliers' dear ranges overlap, though each has a cheap rate" {
  first = deck_of([("44", 0, 0.01), ("447", 0, 0.05)])
  second = deck_of([("44", 0, 0.01), ("4470", 0, 0.3)])
  expect report(deck_of([("44", 0, 0.02)]), [first, second]) == ["447045678901 2027-01-01.. 0.0300"]
}

test "a loss starts and ends with the dated changes on both sides" {
  supplier = deck_of([("44", -9, 0.01), ("44", 10, 0.03), ("44", 15, 0.03), ("44", 20, 0.04)])
  expect report(deck_of([("44", -9, 0.02), ("44", 25, 0.04)]), [supplier])
    == ["442345678901 2027-01-11..2027-01-21 0.0100", "442345678901 2027-01-21..2027-01-26 0.0200"]
}

test "a supplier's deleted prefix falls back to a dearer one, even years ahead" {
  supplier = deck_of([("44", 0, 0.09), ("4420", 0, 0.01), ("4420", 3653, none)])
  expect report(deck_of([("4420", 0, 0.02)]), [supplier]) == ["442045678901 2037-01-01.. 0.0700"]
}

test "selling at cost isn't a loss, and a millionth under it is" {
  expect report(deck_of([("44", 0, 0.3)]), [deck_of([("44", 0, 0.3)])]).is_empty()
  expect report(deck_of([("44", 0, 0.299999)]), [deck_of([("44", 0, 0.3)])])
    == ["442345678901 2027-01-01.. 0.000001"]
}

test "there's no loss on a call that's unsold, can't be carried, or is in the past" {
  expect report(Deck {}, [deck_of([("44", 0, 0.3)])]).is_empty()
  expect report(deck_of([("44", 0, 0.01)]), []).is_empty()
  expect report(deck_of([("44", -9, 0.01)]), [deck_of([("44", -9, 0.3), ("44", 0, 0)])]).is_empty()
}

test "a dear broad price that no number can reach isn't a loss" {
  var rows: List<(Digits, Int, prices.Price?)> = [("44", 0, 0.9)]
  for digit in 0..10 { rows.push(("44{digit}", 0, 0.01)) }
  expect report(deck_of([("44", 0, 0.02)]), [deck_of(rows)]).is_empty()
}

test "each number is in one loss on the days that it loses, and in none on other days" (
  sold: List<SmallLine>,
  first: List<SmallLine>,
  second: List<SmallLine>,
  on: SmallDay,
) {
  selling = small_deck(sold)
  suppliers = suppliers_of([small_deck(first), small_deck(second)])
  prefixes = (sold + first + second).map(small => small.line().prefix)
  found = find_in(selling, suppliers, day(0))

  for number in small_numbers {
    longest = prefixes.filter(prefix => number.starts_with(prefix)).max_by(prefix => prefix.size)
    reported = found.filter(loss => loss.range.prefix == longest and loss.span.has(day(on)))
    cost = suppliers.filter_map(supplier => supplier.deck.price(number, day(on))).min()
    if selling.price(number, day(on)) is some(sell) and cost is some(lowest) and sell < lowest {
      expect reported.map(loss => loss.per_minute()) == [Amount(lowest) - sell]
    } else {
      expect reported.is_empty()
    }
  }
}

test "the shared costs give the same losses as quoting every range's example" (
  sold: List<SmallLine>,
  first: List<SmallLine>,
  second: List<SmallLine>,
  since: SmallDay,
) {
  selling = small_deck(sold)
  suppliers = suppliers_of([small_deck(first), small_deck(second)])
  var expected = List<Loss>()
  for range in ranges.split(ranges.listed_in(selling, suppliers)) {
    for period in quotes.timeline(selling, suppliers, range.example, day(since)) {
      Quote { sell: some(sell), route: some(route) } = period.quote else continue
      if period.quote.is_loss() {
        expected.push(Loss { range, span: period.span, sell, route })
      }
    }
  }

  expect find_in(selling, suppliers, day(since)) == expected
}
