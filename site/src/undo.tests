// Undo and Redo. That they also end at midnight, and when another tab saves, is in midnight.tests
// and two_tabs.tests.
import test_tabs { BrowserTab, wait }
import ./page_fixtures { Wipe, a, column, list_names, open_lists, open_small, wipe_out }

with test_tabs

test "the keys undo and redo a change, but leave a text field its own undo" {
  tab = open_small("/lists/1")
  tab.click("Delete 4477")
  tab.click("Delete prefix")
  tab.press("control+z")
  expect column(tab, "Rates", 3).last() == "In force"
  tab.press("control+shift+z")
  expect column(tab, "Rates", 3).last() == "Deleted"
  tab.press_in("Search", "control+z")
  expect column(tab, "Rates", 3).last() == "Deleted"
}

test "Undo brings back what was wiped out, even after an hour's browsing" {
  tab = open_small("/lists")
  _ = wipe_out(tab, each(Wipe.all))
  tab.click("Losses")
  wait(1h)
  tab.click("Rate lists")
  tab.click("Undo")
  expect list_names(tab) == ["North", "South", "Lumen", "Harbor"]
}

test "a reload ends Undo, as the page warned when something was wiped out" {
  tab = open_small("/lists")
  said = wipe_out(tab, each(Wipe.all))
  tab.reload()
  expect tab.is_disabled("Undo") and said.contains("a reload")
}

fn change_44(tab: BrowserTab, price: Str) {
  tab.click("Change 44")
  tab.type("Dollars a minute", price)
  tab.click("Save rate")
}

test "Undo goes back 30 changes, and a new change ends Redo" {
  set_time_limit(120s)
  tab = open_lists("/lists/{a}")
  for step in 101..=131 { change_44(tab, "0.0{step}") }
  expect column(tab, "Rates", 4)[0] == "$0.0131 since Mar 1"
  for _ in 0..30 { tab.click("Undo") }
  expect column(tab, "Rates", 4)[0] == "$0.0101 since Mar 1" and tab.is_disabled("Undo")
  tab.click("Redo")
  expect column(tab, "Rates", 4)[0] == "$0.0102 since Mar 1" and not tab.is_disabled("Redo")
  change_44(tab, "0.011")
  expect tab.is_disabled("Redo")
}
