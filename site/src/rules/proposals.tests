import ./costs { Costs }
import ./customers { Terms }
import ./fixtures {
  SmallDay, SmallLine, block, day, deck_of, small_deck, small_numbers, suppliers_of,
}
import ./losses
import ./sheets

fn customer_of(selling: Deck, notice_days: SmallDay) -> Customer {
  Customer { id: 9, name: "Lumen", terms: Terms { notice_days }, deck: selling }
}

fn summary(selling: Deck, buying: Deck, options: Options = Options { markup: 10 }) -> List<Text> {
  propose(customer_of(selling, 5), suppliers_of([buying]), options, day(0)).map(step => {
    price = sheets.price_cell(step.line.charge)
    "{step.purpose.name} {step.line.prefix} {step.line.from} {price}"
  })
}

const broad = deck_of([("44", -9, 0.02)])

test "a dear range gets its own prefix after the notice, and a cheap one inside it is held" {
  expect summary(broad, deck_of([("44", 0, 0.01), ("447", 0, 0.05), ("4477", 0, 0.015)]))
    == ["raise 447 2027-01-06 0.0550", "hold 4477 2027-01-06 0.0200"]
}

test "an increase waits for its loss, and ends with it" {
  expect summary(broad, deck_of([("44", 0, 0.01), ("447", 10, 0.05), ("447", 20, none)]))
    == ["raise 447 2027-01-11 0.0550", "revert 447 2027-01-21 delete"]
}

test "a loss that's over before the notice ends gets no increase" {
  expect summary(broad, deck_of([("44", 0, 0.05), ("44", 5, 0.01)])).is_empty()
}

test "a price cut that's already scheduled isn't left to reopen the loss" {
  expect summary(deck_of([("44", 0, 0.02), ("44", 9, 0.01)]), deck_of([("44", 0, 0.05)]))
    == ["raise 44 2027-01-06 0.0550", "raise 44 2027-01-10 0.0550"]
}

test "a new prefix goes again when the range around it is blocked" {
  var selling = copy broad
  selling.put(block("447", 14))
  expect summary(selling, deck_of([("44", 0, 0.01), ("4470", 0, 0.2)]))
    == ["raise 4470 2027-01-06 0.2200", "revert 4470 2027-01-15 delete"]
}

test "the start can be put off, but not brought forward" {
  dear = deck_of([("44", 0, 0.05)])
  expect summary(broad, dear, options: Options { markup: 0, no_sooner_than: day(30) })
    == ["raise 44 2027-01-31 0.0500"]
  expect summary(broad, dear, options: Options { markup: 0, no_sooner_than: day(4) })
    == ["raise 44 2027-01-06 0.0500"]
}

const blocking = Options { markup: 10, blocks_meanwhile: true }

test "each losing range gets a block of its own, and a cheap one inside is spared" {
  buying = deck_of([("44", 0, 0.01), ("447", 0, 0.05), ("4470", 0, 0.05), ("4477", 0, 0.015)])
  expect summary(broad, buying, options: blocking) == [
    "block 447 2027-01-01 blocked",
    "raise 447 2027-01-06 0.0550",
    "block 4470 2027-01-01 blocked",
    "raise 4470 2027-01-06 delete",
    "spare 4477 2027-01-01 0.0200",
  ]
}

test "a prefix that's added for a block goes again when that ends" {
  buying = deck_of([("44", 0, 0.05), ("44", 3, 0.01), ("4477", 0, 0.015)])
  expect summary(broad, buying, options: blocking) == [
    "block 44 2027-01-01 blocked",
    "reopen 44 2027-01-04 0.0200",
    "spare 4477 2027-01-01 0.0200",
    "spare 4477 2027-01-04 delete",
  ]
}

test "a block goes on over a price cut, which the range has when it reopens" {
  selling = deck_of([("44", -9, 0.02), ("44", 2, 0.015)])
  expect summary(selling, deck_of([("44", 0, 0.05), ("44", 4, 0.01)]), options: blocking)
    == ["block 44 2027-01-01 blocked", "block 44 2027-01-03 blocked", "reopen 44 2027-01-05 0.0150"]
}

test "a block's end is given even if it's an increase that's already listed" {
  selling = deck_of([("44", -9, 0.02), ("44", 3, 0.06)])
  expect summary(selling, deck_of([("44", 0, 0.05)]), options: blocking)
    == ["block 44 2027-01-01 blocked", "reopen 44 2027-01-04 0.0600"]
}

test "a block doesn't linger under a broader one that the list already has" {
  var selling = copy broad
  selling.put(block("447", 2))
  expect summary(selling, deck_of([("44", 0, 0.01), ("4470", 0, 0.2)]), options: blocking)
    == ["block 4470 2027-01-01 blocked", "reopen 4470 2027-01-03 delete"]
}

test "yesterday's proposal is refused today" {
  var customer = customer_of(broad, 5)
  steps =
    propose(customer, suppliers_of([deck_of([("44", 0, 0.05)])]), Options { markup: 10 }, day(0))
  expect customer.give_notice(steps.map(step => step.line), day(1)) fails :too_soon(day(6))
  expect customer.deck == broad
}

test "a proposal marks up each losing call after the notice, and changes no other price" (
  sold: List<SmallLine>,
  first: List<SmallLine>,
  second: List<SmallLine>,
  notice_days: SmallDay,
  skips: SmallLine?,
) {
  before = small_deck(sold)
  suppliers = suppliers_of([small_deck(first), small_deck(second)])
  prefixes = (sold + first + second).map(small => small.line().prefix)
  var options = Options { markup: 50 }
  if skips is some(small) { options.skipped.add(small.line().prefix) }

  var customer = customer_of(before, notice_days)
  customer.give_notice(propose(customer, suppliers, options, day(0)).map(step => step.line), day(0))

  for number in small_numbers {
    range = prefixes.filter(prefix => number.starts_with(prefix)).max_by(prefix => prefix.size)
    is_skipped = range is some(prefix) and options.skipped.has(prefix)
    for on in 0..=6 {
      var expected = before.price(number, day(on))?.units
      cost = suppliers.filter_map(supplier => supplier.deck.price(number, day(on))?.units).min()
      if on >= notice_days
          and not is_skipped
          and expected is some(sell)
          and cost is some(lowest)
          and sell < lowest {
        expected = lowest * 3 / 2
      }

      expect customer.deck.price(number, day(on))?.units == expected
      expect customer.deck.blocks(number, day(on)) == before.blocks(number, day(on))
    }
  }

  // There's nothing left to propose a second time.
  expect propose(customer, suppliers, options, day(0)).is_empty()
  expect losses.find(customer.deck, Costs(suppliers, Set(), day(notice_days)))
    .all(loss => options.skipped.has(loss.range.prefix))
}

// Today is day 1, so that there's a past to leave alone.
test "blocks cover just the losing days before the start, and leave the list as it is without them" (
  sold: List<SmallLine>,
  first: List<SmallLine>,
  second: List<SmallLine>,
  notice_days: SmallDay,
  wanted: SmallDay?,
  skips: List<SmallLine>,
) {
  before = small_deck(sold)
  suppliers = suppliers_of([small_deck(first), small_deck(second)])
  prefixes = (sold + first + second).map(small => small.line().prefix)
  skipped = Set.of(
    skips.map(small => small.line().prefix).filter(prefix => prefix.size % 2 == skips.size % 2)
  )
  unticked = Options { markup: 50, no_sooner_than: wanted.map(on => day(on)), skipped }
  ticked = Options { ..unticked, blocks_meanwhile: true }
  start = max(1 + notice_days, wanted else 0)

  var plain = customer_of(before, notice_days)
  var customer = copy plain
  plain.give_notice(propose(plain, suppliers, unticked, day(1)).map(step => step.line), day(1))
  lines = propose(customer, suppliers, ticked, day(1)).map(step => step.line)
  customer.give_notice(lines, day(1))
  expect Set.of(lines.map(line => (line.prefix, line.from))).size == lines.size

  for number in small_numbers {
    range = prefixes.filter(prefix => number.starts_with(prefix)).max_by(prefix => prefix.size)
    is_skipped = range is some(prefix) and skipped.has(prefix)
    for on in 0..=7 {
      cost = suppliers.filter_map(supplier => supplier.deck.price(number, day(on))).min() else 0
      loses = before.price(number, day(on)) is some(sell) and sell < cost
      if loses and 1 <= on < start and not is_skipped {
        expect customer.deck.blocks(number, day(on))
      } else {
        expect customer.deck.charge(number, day(on)) == plain.deck.charge(number, day(on))
      }
    }
  }

  // From the start on, not even a spare prefix is left of the blocks.
  for prefix in prefixes {
    for on in start..=7 {
      expect customer.deck.charge_of(prefix, day(on)) == plain.deck.charge_of(prefix, day(on))
    }
  }

  expect propose(customer, suppliers, ticked, day(1)).is_empty()
  expect losses.find(customer.deck, Costs(suppliers, Set(), day(1)))
    .all(loss => skipped.has(loss.range.prefix))
}

// Wide lines nest up to a whole number's length, and have any price and far-off days.
const whole_numbers: List<Digits> = ["447700900123456", "447700900123450", "447711111111111"]
const far_days = [-400, 0, 1, 29, 30, 31, 3650, 2_000_000]

type WideSize = Int where 1 <= it <= 15
data WideLine { number: u8, size: WideSize, from: u8, price: Price? }

fn wide_deck(lines: [WideLine]) -> Deck {
  deck_of(
    lines.map(
      line => (
        Digits(whole_numbers[line.number % 3][..line.size]),
        far_days[line.from % 8],
        line.price,
      )
    )
  )
}

test "a proposal is exact for long prefixes, far days, and any price or markup" (
  sold: List<WideLine>,
  bought: List<WideLine>,
  markup: Markup,
  blocks_meanwhile: Bool,
) {
  (before, costs) = (wide_deck(sold), wide_deck(bought))
  var customer = Customer { id: 9, name: "Lumen", terms: Terms { notice_days: 30 }, deck: before }
  steps = propose(customer, suppliers_of([costs]), Options { markup, blocks_meanwhile }, day(0))
  customer.give_notice(steps.map(step => step.line), day(0))

  for number in whole_numbers {
    for on in far_days {
      var expected = before.price(number, day(on))?.units
      cost = costs.price(number, day(on))?.units else 0
      if on >= 30 and expected is some(sell) and sell < cost {
        expected = min((cost * (100 + markup) + 9999) / 10_000 * 100, 1_000_000_000_000)
      } else if blocks_meanwhile and on >= 0 and expected is some(sell) and sell < cost {
        expected = none
      }

      expect customer.deck.price(number, day(on))?.units == expected
    }
  }
}
