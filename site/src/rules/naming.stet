import ./countries
import ./deck { Deck }
import ./digits { Digits }
import ./routing { Supplier }

// Names a range as the narrowest listing around it does, or else by its country.
pub fn destination(deck: Deck, suppliers: [Supplier], prefix: Digits) -> Text {
  for size in reverse 1..=prefix.size {
    if name_in(deck, prefix[..size]) is some(name) { return name }
    for supplier in suppliers {
      if name_in(supplier.deck, prefix[..size]) is some(name) { return name }
    }
  }

  countries.of(prefix)?.name else "Unnamed range"
}

fn name_in(deck: Deck, prefix: Str) -> Text? {
  name = (try deck.listings.get(prefix)).destination
  if name.is_empty() { none } else { name }
}
