import test_tabs
import ../page_fixtures { column, open_small }

with test_tabs

test "a list shows today's prices, the next ones, and what each prefix falls back to" {
  tab = open_small("/lists/1")
  expect column(tab, "Rates", 1) == ["+33", "+44", "+44 7", "+44 70", "+44 77"]
  expect column(tab, "Rates", 3)[..2] == ["Changing", "In force"]
  expect column(tab, "Rates", 4)[..3]
    == ["$0.0100 since Jan 1", "$0.0100 since Jan 1", "$0.0500 since Jan 1"]
  expect column(tab, "Rates", 5)[..2] == ["$0.0400 from Mar 21", "–"]
  expect column(tab, "Rates", 6)
    == ["No rate", "No rate", "$0.0100 by 44", "$0.0500 by 447", "$0.0500 by 447"]
  tab.type("Search", "4477")
  expect column(tab, "Rates", 1) == ["+44 77"]
}

test "a longer notice period moves the proposal" {
  tab = open_small("/lists/3")
  tab.click("More for this list")
  tab.click("Edit customer")
  tab.type("Notice period, days", "10")
  tab.click("Save")
  tab.click("Proposals")
  expect column(tab, "Proposed rates", 2)[1] == "Mar 11 in 10 days"
}

test "without its cheapest supplier a call costs more, until that's undone" {
  tab = open_small("/lists/1")
  tab.click("More for this list")
  tab.click("Remove supplier")
  tab.click("Losses")
  expect column(tab, "Losses", 7)[0] == "$0.2800"
  tab.click("Undo")
  expect column(tab, "Losses", 7)[0] == "$0.1800"
  tab.click("Redo")
  tab.visit("/lists/1")
  expect tab.is_visible("There's no such list")
}
