import test_tabs
import ../page_fixtures {
  Lists, Rows, a, column, loss_rows, open_lists, open_small, save_rate, unrouted_rows,
}

with test_tabs

test "a list shows today's prices, the next ones, and what each prefix falls back to" {
  tab = open_small("/lists/1")
  expect column(tab, "Rates", 1) == ["+33", "+44", "+44 7", "+44 70", "+44 77"]
  expect column(tab, "Rates", 3)[..2] == ["Changing", "In force"]
  expect column(tab, "Rates", 4)[..3]
    == ["$0.0100 since Jan 1", "$0.0100 since Jan 1", "$0.0500 since Jan 1"]
  expect column(tab, "Rates", 5)[..2] == ["$0.0400 from Mar 21", "–"]
  expect column(tab, "Rates", 6)
    == ["No rate", "No rate", "$0.0100 by 44", "$0.0500 by 447", "$0.0500 by 447"]
  tab.type("Search", "4477")
  expect column(tab, "Rates", 1) == ["+44 77"]
}

test "a longer notice period moves the proposal" {
  tab = open_small("/lists/3")
  tab.click("More for this list")
  tab.click("Edit customer")
  tab.type("Notice period, days", "10")
  tab.click("Save")
  tab.click("Proposals")
  expect column(tab, "Proposed rates", 2)[1] == "Mar 11 in 10 days"
}

test "without its cheapest supplier a call costs more, until that's undone" {
  tab = open_small("/lists/1")
  tab.click("More for this list")
  tab.click("Remove supplier")
  tab.click("Losses")
  expect column(tab, "Losses", 7)[0] == "$0.2800"
  tab.click("Undo")
  expect column(tab, "Losses", 7)[0] == "$0.1800"
  tab.click("Redo")
  tab.visit("/lists/1")
  expect tab.is_visible("There's no such list")
}

test "a block next year and a deletion tomorrow show in the list, in its CSV and on Losses" {
  tab = open_lists("/")
  save_rate(tab, a, "447", none, "2028-01-05")
  tab.click("Delete 4470")
  tab.type("From", "2027-03-02")
  tab.click("Delete prefix")
  expect column(tab, "Rates", 5) == ["–", "Blocked from Jan 5, 2028", "Deleted from Mar 2"]
  tab.click("More for this list")
  tab.click("Download as CSV")
  expect tab.downloads()[0].text().lines()[2..] == [
    "447,,0.0150,2027-02-20",
    "447,,blocked,2028-01-05",
    "4470,,0.2000,2027-02-20",
    "4470,,delete,2027-03-02",
  ]
  expect loss_rows(tab) == ["Z, +44 70, Today only, $0.1800"]
  expect unrouted_rows(tab) == [
    "United Kingdom +44 7 Z From Jan 5, 2028 +44 7345678901",
    "United Kingdom +44 70 Z From Jan 5, 2028 +44 7045678901",
  ]
}

test "prices sort by their amounts, and blocks and deletions come last either way" {
  rows: Rows = [
    "44,0.5", "441,blocked", "4412,0.1", "442,0.02", "442,delete,2027-02-25", "443,10",
    "443,blocked,2027-03-09", "4431,0.3", "4431,0.04,2027-03-05", "444,2,2027-04-01", "445,0.1",
    "445,delete,2027-03-02",
  ]
  tab = open_lists("/lists/{a}", lists: Lists { a: rows })
  for (heading, order) in [
    ("Price today", "4412 445 4431 44 443 441 442 444"),
    ("Price today", "443 44 4431 4412 445 441 442 444"),
    ("Next price", "4431 444 44 441 4412 442 443 445"),
    ("Next price", "444 4431 44 441 4412 442 443 445"),
    ("Falls back to", "441 442 443 444 445 4431 44 4412"),
    ("Falls back to", "4431 441 442 443 444 445 44 4412"),
  ] {
    tab.click(heading)
    expect column(tab, "Rates", 1).map(it => it[1..].replace(" ", "")).join(" ") == order
  }
}
