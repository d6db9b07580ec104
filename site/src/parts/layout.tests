import test_tabs
import ../page_fixtures { column, open_small }

with test_tabs

test "the keys undo and redo a change, but leave a text field its own undo" {
  tab = open_small("/lists/1")
  tab.click("Delete 4477")
  tab.click("Delete prefix")
  tab.press("control+z")
  expect column(tab, "Rates", 3).last() == "In force"
  tab.press("control+shift+z")
  expect column(tab, "Rates", 3).last() == "Deleted"
  tab.press_in("Search", "control+z")
  expect column(tab, "Rates", 3).last() == "Deleted"
}
