import ./rules/fixtures { day, deck_of }

test "a prefix is found at its own range, the one around it, or the first inside it" {
  var listed = Set<Digits>.of(["44", "447", "4470", "448"])
  for digit in 0..10 { listed.add("448{digit}") }
  all = ranges.within(["44"], listed)
  expect ["447", "4471", "44701", "449", "448"].map(prefix => all[position_of(prefix, all)].prefix)
    == ["447", "447", "4470", "44", "4480"]
}

test "the scale has room for every price, even a free call" {
  deck = deck_of([("44", 0, 0), ("447", 0, 0.01), ("448", 0, 1_000_000)])
  drawn = columns(ranges.split(ranges.listed_in(deck, [])), 0, 9, deck, [], day(0))
  scale = Scale.fitting(drawn)
  expect scale == Scale { low: 3, high: 13 }
  expect drawn.filter_map(column => column.quote.sell).map(rate => scale.height(rate.price))
    == [0, 10, 90]
  expect Scale.fitting([]).marks() == [0.0001, 0.001, 0.01]
}
