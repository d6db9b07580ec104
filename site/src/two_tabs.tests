// Two tabs on one register, when one of them can't save or doesn't hear of the other.
import test_tabs { BrowserTab, css, open_tab, role }
import ./page_fixtures { open_a_and_z, schedule_proposal }

with test_tabs

const full = "This browser couldn't save your last change, perhaps because its storage is full."

fn add_supplier(tab: BrowserTab, name: Str) {
  tab.click("Rate lists")
  tab.click("Add supplier")
  tab.type("Name", name)
  tab.click("Save")
}

fn names(tab: BrowserTab) -> List<Text> {
  tab.click("Rate lists")
  tab.texts(css(".list-card b"))
}

// The tab couldn't store the supplier East, but there's room again.
fn open_unsaved() -> BrowserTab {
  tab = open_a_and_z("/")
  tab.set_storage_full(true)
  add_supplier(tab, "East")
  expect tab.has_text(role(:alert), full)
  tab.set_storage_full(false)
  tab
}

fn expect_proposal(tab: BrowserTab) {
  tab.visit("/proposals")
  expect tab.texts(css(".notice summary")) == ["Mar 1: 2 lines"]
  tab.visit("/lists/2")
  tab.click("History of 4470")
  expect tab.texts(css("fieldset label")) == ["Blocked from Mar 1", "$0.2200 from Mar 8"]
}

test "after a failed save, Undo doesn't erase another tab's notice" {
  (first, second) = (open_unsaved(), open_tab("/"))
  schedule_proposal(second, true)
  if not first.is_disabled("Undo") { first.click("Undo") }
  expect_proposal(second)
  expect_proposal(first)
}

test "a tab whose unsaved changes are overtaken says so, offers a backup, and saves again" {
  (first, second) = (open_unsaved(), open_tab("/"))
  schedule_proposal(second, true)
  expect first.texts(role(:alert)) is [said] and said.starts_with("Another tab has saved")
  expect names(first) == ["A", "Z"]

  add_supplier(first, "West")
  first.click("Download a backup of them")
  expect first.downloads()[0].text().contains("East")
  first.click("discard them")
  expect first.count(role(:alert)) == 0

  first.reload()
  expect names(first) == ["A", "West", "Z"]
  expect_proposal(first)
}

test "with no second tab, making room saves what was waiting" {
  tab = open_unsaved()
  add_supplier(tab, "West")
  expect tab.count(role(:alert)) == 0
  tab.reload()
  expect names(tab) == ["A", "East", "West", "Z"]
}
