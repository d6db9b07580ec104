import test_tabs { BrowserTab, open_tab }
import ../page_fixtures { column, open_small }

with test_tabs

fn open_details(tab: BrowserTab) {
  tab.click("More for this list")
  tab.click("Edit customer")
}

fn save_field(tab: BrowserTab, label: Str, text: Str) {
  tab.type(label, text)
  tab.click("Save")
}

test "renaming a customer doesn't shorten a notice period that another tab has just set" {
  (first, second) = (open_small("/lists/3"), open_tab("/lists/3"))
  for tab in [first, second] { open_details(tab) }
  save_field(second, "Notice period, days", "30")
  save_field(first, "Name", "Lumen Ltd")
  first.click("Proposals")
  expect column(first, "Proposed rates", 2)[1] == "Mar 31 in 30 days"
}
