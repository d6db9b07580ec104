// One tab whose register can't be stored, or can't be read.
import test_tabs { open_blank_tab, role }
import ./page_fixtures { add_supplier, list_names, open_small, open_unsaved }

with test_tabs

test "changes that can't be saved are reported, and can still be backed up" {
  tab = open_small("/lists")
  tab.set_storage_full(true)
  for name in ["East", "West"] { add_supplier(tab, name) }
  tab.click("Download a backup now")
  expect tab.downloads()[0].text().contains("East") and tab.downloads()[0].text().contains("West")
}

test "with no second tab, making room saves what was waiting" {
  tab = open_unsaved()
  add_supplier(tab, "West")
  expect tab.count(role(:alert)) == 0
  tab.visit("/lists")
  expect list_names(tab) == ["A", "East", "West", "Z"]
}

test "a saved register that can't be read is reported" {
  tab = open_blank_tab()
  tab.store(:local, "register", "garbage")
  tab.visit("/")
  expect tab.has_text(role(:alert), "The saved register couldn't be read")
}
