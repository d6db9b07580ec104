// All that it takes to open a register or a backup from an earlier release. One from before there
// were choices and blocks needs nothing, since the fields that it lacks have defaults. One from
// just after that has a customer's covered prices in an older form.
part of customers

// That release held every number under a prefix to its covered price.
pub data OlderCovered { prefix: Digits, since: Date, price: Price }

// The older list is still stored once it's upgraded. If reading dropped anything, as a new version
// would, the slot would keep a second copy of the whole register, and room is short.
pub Customer is Json { older_covered as "covered" }

// Works out the covered prices from the older list, just once.
pub fn Customer.upgrade(edit self) {
  claim @id == old @id and identical(@deck, old @deck)

  if @is_upgraded or @older_covered.is_empty() { return }
  @covered_prices = by_range(@older_covered, @deck)
  @is_upgraded = true
}

// Each price goes to the ranges under its prefix, but for those that already had their own entry.
fn by_range(entries: [OlderCovered], deck: Deck) -> Covered {
  var grouped = Map<Digits, List<OlderCovered>>()
  for entry in entries { grouped.get_or_insert(entry.prefix, []).push(entry) }

  var all = Covered {}
  for prefix in ranges.listed_under(grouped.keys(), ranges.listed_in(deck, [])) {
    var around = List<OlderCovered>()
    for size in 1..prefix.size + 1 { around.extend(grouped.get(prefix[..size]) else []) }

    var kept = History()
    for entry in around.sorted_by(it => it.since) {
      had_its_own = deck.longest_match(prefix, entry.since) is some(found)
        and found.prefix.size > entry.prefix.size
        and deck.listings.get(found.prefix) is some(listing)
        and listing.history.changes.any(it => it.from < entry.since)
      if not had_its_own and is_lower(entry.price, last_price(deck, kept, prefix, entry.since)) {
        kept.put(entry_for(entry.since, entry.price))
      }
    }

    all.by_prefix[prefix] = kept
  }

  all.compacted()
}
