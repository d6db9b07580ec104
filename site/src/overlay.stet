// Lays one customer's list over the suppliers' for one country, as columns and lanes to draw.
import time { Date }
import ./rules/countries
import ./rules/deck { Deck, Match }
import ./rules/digits { Digits }
import ./rules/naming
import ./rules/prices { Price }
import ./rules/quotes { Quote }
import ./rules/ranges { Range }
import ./rules/routing { Supplier }

// A prefix that's in no known country stands with the others that share its first three digits.
pub fn area_of(prefix: Digits) -> Digits {
  countries.of(prefix)?.code else prefix[..min(prefix.size, 3)]
}

pub fn area_name(area: Digits) -> Text { countries.of(area)?.name else "Other numbers" }

pub fn areas(listed: Set<Digits>) -> List<Digits> {
  var found = Set<Digits>()
  for prefix in listed { found.add(area_of(prefix)) }
  found.keys().sorted_by(area => (area_name(area), area))
}

// `is_rest` says that narrower ranges have been cut out of this one.
pub data Column { range: Range, is_rest: Bool, destination: Text, quote: Quote }

pub fn columns(
  all: [Range],
  from: Size,
  count: Size,
  deck: Deck,
  suppliers: [Supplier],
  day: Date,
) -> List<Column> {
  var found = List<Column>()
  for at in from..min(from + count, all.size) {
    range = all[at]
    found.push(Column {
      range,
      is_rest: all.get(at + 1) is some(next) and next.prefix.starts_with(range.prefix),
      destination: naming.destination(deck, suppliers, range.prefix),
      quote: quotes.quote(deck, suppliers, range.example, day),
    })
  }

  found
}

// Returns the place of the range that holds a prefix's numbers, or else of the first after it.
pub fn position_of(prefix: Str, all: [Range]) -> Size {
  is_split_up = not all.any(range => range.prefix == prefix)
    and all.any(range => range.prefix.starts_with(prefix))
  if is_split_up {
    return all.find_where(range => range.prefix.starts_with(prefix)) else 0
  }

  all.find_last_where(range => prefix.starts_with(range.prefix)) else 0
}

// Neighboring columns that one deck prices or blocks by the same prefix. A prefix's numbers are all
// together in dialing order, so no column that lacks a match can come between two of them.
pub data Segment { key start: Size, width: Size, matched: Match }

pub fn segments(deck: Deck, drawn: [Column], day: Date) -> List<Segment> {
  var found = List<Segment>()
  for at, column in drawn {
    matched = deck.longest_match(column.range.example, day) else continue
    if edit found.last() is some(last) and last.matched == matched {
      last.width += 1
    } else {
      found.push(Segment { start: at, width: 1, matched })
    }
  }

  found
}

// Returns the days after `today` on which a deck changes in this area, in order.
pub fn change_days(area: Digits, deck: Deck, suppliers: [Supplier], today: Date) -> List<Date> {
  var found = Set<Date>()
  add_change_days(edit found, area, deck, today)
  for supplier in suppliers { add_change_days(edit found, area, supplier.deck, today) }
  found.keys().sorted()
}

fn add_change_days(edit found: Set<Date>, area: Digits, deck: Deck, today: Date) {
  for prefix, listing in deck.listings {
    if not (prefix.starts_with(area) or area.starts_with(prefix)) { continue }
    for change in listing.history.changes {
      if change.from > today { found.add(change.from) }
    }
  }
}

// The chart's scale is logarithmic, since one country's prices can differ a hundredfold. Its ends
// are in millionths of a dollar, as powers of ten. Floats only place things, and never price them.
pub data Scale { low: Int, high: Int }

pub fn Scale.fitting(drawn: [Column]) -> Scale {
  powers = drawn
    .flat_map(
      column => [column.quote.sell?.price, column.quote.route?.rate.price].filter_map(it => it)
    )
    .filter(price => price > 0)
    .map(price => F64(price.units).log10())
  low = ((powers.min() else 3.0) - 0.15).floor().to_int_clamped(-1, 12)
  Scale { low, high: ((powers.max() else 3.0) + 0.05).ceil().to_int_clamped(low + 1, 13) }
}

// Returns a price's height, as a percentage of the chart's.
pub fn Scale.height(self, price: Price) -> Int {
  if price == 0 { return 0 }
  share = (F64(price.units).log10() - F64(@low)) / F64(@high - @low)
  (share * 100.0).round().to_int_clamped(0, 100)
}

pub fn Scale.marks(self) -> List<Price> {
  var found = List<Price>()
  for power in max(@low, 0)..=min(@high, 12) {
    found.push(Price(prices.Amount.units(10.pow(power))))
  }

  found
}
