import test_tabs { css }
import ../page_fixtures { column, open_small, previewed_shifts }

with test_tabs

test "a deletion shows its fallback and the losses that follow, before it's made" {
  tab = open_small("/lists/1")
  tab.click("Delete 4477")
  expect tab.texts(css(".ladder li")) == [
    "+44 77 UK Cheap Mobile deleted $0.0150",
    "+44 7 UK Mobile takes over $0.0500",
    "+44 United Kingdom $0.0100",
  ]
  expect tab.texts(css(".new-losses li")) == [
    "From today, Lumen pays $0.0200 for +44 7745678901, which costs $0.0500.",
    "Now to Mar 3, Harbor pays $0.0450 for +44 7745678901, which costs $0.0500.",
  ]
  tab.click("Delete prefix")
  expect column(tab, "Rates", 3).last() == "Deleted" and tab.is_disabled("Delete 4477")
  tab.click("Losses")
  expect tab.texts(css(".figures dd"))[0] == "6 ranges"
}

test "it says when nothing takes over, what's left alone, and what's canceled" {
  tab = open_small("/lists/1")
  tab.click("Delete 44")
  expect tab.is_visible("No broader prefix is in force, so these numbers will have no rate.")
  expect tab.is_visible("Narrower prefixes keep their own rates: 447, 4470, 4477.")
  tab.click("Cancel")
  tab.click("Delete 33")
  expect tab.is_visible("This also cancels 1 later price for it.")
  tab.click("Cancel")
  expect tab.is_disabled("Undo")
}

test "deleting a customer's cheap prefix is an increase, which needs notice" {
  tab = open_small("/lists/3")
  tab.click("Delete 4420")
  expect previewed_shifts(tab) == ["+44 20 From today $0.0150 by 4420 → $0.0200 by 44"]
  expect tab.is_disabled("Delete prefix")
  tab.click("Move it to Mar 8")
  tab.click("Delete prefix")
  expect column(tab, "Rates", 5).last() == "Deleted from Mar 8"
}
