import test_tabs { css, role }
import ../page_fixtures {
  a, add_supplier, b, column, look_up, loss_rows, open_lists, open_z_on_a, pick_suppliers,
  save_rate, two_routes, z,
}

with test_tabs

const z_loses = "Z, +44 70, From today, $0.1800"

test "a choice shows the loss that it would open, and then costs just that customer's calls" {
  tab = open_lists("/lists/{z}", lists: two_routes)
  expect tab.is_visible("Routed over all suppliers.")
  pick_suppliers(tab, ["A"])
  expect tab.texts(css(".new-losses li"))
    == ["From today, Z pays $0.0200 for +44 7045678901, which costs $0.2000."]
  tab.click("Save suppliers")
  expect tab.is_visible("Routed over just A.")
  expect loss_rows(tab) == [z_loses]
  expect look_up(tab, "2027-03-01").rows == [
    "Y pays by 44: $0.0200 earns $0.0080",
    "A charges by 4470, and not 447 at $0.0150: $0.2000",
    "B charges by 44: $0.0120 cheapest",
    "Z pays by 44: $0.0200 loses $0.1800",
    "A charges by 4470, and not 447 at $0.0150: $0.2000 cheapest",
    "B charges by 44: $0.0120 not used",
  ]
  tab.visit("/proposals?customer={z}")
  expect [1, 2, 6].flat_map(number => column(tab, "Proposed rates", number))
    == ["United Kingdom +44 70", "Mar 8 in 7 days", "$0.2200"]
}

test "a choice of no suppliers can't be saved, and all of them can be chosen again" {
  tab = open_lists("/", lists: two_routes)
  pick_suppliers(tab, [])
  tab.click("Save suppliers")
  expect tab.texts(role(:alert)).has("Choose at least one supplier.") and tab.is_disabled("Undo")

  pick_suppliers(tab, ["A"])
  tab.click("Save suppliers")
  tab.click("Choose suppliers")
  tab.click("All suppliers, later ones included")
  expect tab.is_visible("This opens no loss, and takes no call's last route away.")
  tab.click("Save suppliers")
  expect loss_rows(tab) == []
}

test "the other suppliers are offered again once one has been found and picked" {
  tab = open_lists("/", lists: two_routes)
  pick_suppliers(tab, ["B"])
  tab.click("Chosen suppliers")
  tab.click(css("[role=option]", text: "A"))
  tab.click("Save suppliers")
  expect tab.is_visible("Routed over just A, B.")
}

test "a choice shows the range that it would leave with no route" {
  tab = open_lists("/", lists: two_routes)
  save_rate(tab, b, "4420", none, "2027-03-05")
  pick_suppliers(tab, ["B"])
  expect tab.texts(css(".new-unrouted li"))
    == ["From Mar 5, Z buys +44 2045678901, which none of its suppliers carries."]
}

test "a later supplier isn't used, and doesn't divide the ranges, and a renamed one stays chosen" {
  tab = open_z_on_a()
  add_supplier(tab, "C")
  for prefix in ["44", "44701"] { save_rate(tab, 5, prefix, "0.005", "2027-03-01") }
  expect look_up(tab, "2027-03-01").rows[0] == "Y pays by 44: $0.0200 earns $0.0150"
  expect loss_rows(tab) == [z_loses]
  tab.visit("/overlay?customer={z}")
  expect tab.texts(css(".column .digits")) == ["44", "447", "4470"]
  expect tab.texts(css(".lane-name b")) == ["Z", "A"]
  expect tab.texts(css(".outlook small")) == ["Sells at $0.0200. A charges $0.2000."]

  tab.visit("/lists/{a}")
  tab.click("More for this list")
  tab.click("Edit supplier")
  tab.type("Name", "Aster")
  tab.click("Save")
  expect loss_rows(tab) == [z_loses] and column(tab, "Losses", 6) == ["$0.2000 Aster, by 4470"]
}
