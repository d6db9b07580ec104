import ./fixtures { day, deck_of, suppliers_of }

test "a supplier's cheap broad price doesn't count where it has a dearer narrow one" {
  suppliers =
    suppliers_of([deck_of([("44", 0, 0.01), ("447", 0, 0.09)]), deck_of([("44", 0, 0.03)])])
  expect cheapest(suppliers, "4420", day(0))?.supplier == "A"
  expect cheapest(suppliers, "4477", day(0))
    == Route { supplier: "B", rate: Rate { prefix: "44", price: 0.03 } }
  expect cheapest(suppliers, "33", day(0)) is none
}

test "the first supplier wins a tie" {
  suppliers = suppliers_of([deck_of([("44", 0, 0.01)]), deck_of([("447", 0, 0.01)])])
  expect cheapest(suppliers, "4477", day(0))?.supplier == "A"
}

test "the next change is the first one along the number's own prefixes" {
  suppliers = suppliers_of([
    deck_of([("44", 0, 0.01), ("44", 9, 0.02), ("448", 2, 0.05)]),
    deck_of([("447", 5, 0.01)]),
  ])
  expect [0, 5, 9].map(from => next_change(suppliers, "4477", day(from)))
    == [some(day(5)), some(day(9)), none]
}
