import test_tabs { BrowserTab, css, open_tab, role }
import ../page_fixtures {
  b, choose, column, forget_the_past, list_names, loss_rows, open_small, open_z_on_a, paste,
  restore, save_rate, z,
}

with test_tabs

test "the sample gives way to an empty register, for good" {
  tab = open_tab("/")
  tab.click("start your own register")
  tab.reload()
  expect tab.is_visible("Add supplier")
    and list_names(tab).is_empty()
    and tab.count(css(".banner")) == 0
}

test "starting over asks first, and a backup brings everything back" {
  tab = open_small("/lists")
  choose(tab, "Download a backup")
  choose(tab, "Start empty…")
  tab.click("Cancel")
  expect list_names(tab).size == 4
  choose(tab, "Load the sample…")
  tab.click("Replace")
  expect list_names(tab).size == 6
  choose(tab, "Restore a backup…")
  tab.add_file("backup.json", "application/json", tab.downloads()[0].text().bytes)
  tab.drop_files(css(".drop-zone"), ["backup.json"])
  expect list_names(tab) == ["North", "South", "Lumen", "Harbor"]
}

test "a choice and a block outlast a reload, forgetting the past and a backup" {
  tab = open_z_on_a()
  save_rate(tab, b, "4470", none, "2027-02-25")
  expect_choice_and_block(tab)
  tab.reload()
  expect_choice_and_block(tab)
  forget_the_past(tab)
  expect_choice_and_block(tab)
  choose(tab, "Download a backup")
  choose(tab, "Start empty…")
  tab.click("Replace")
  restore(tab, tab.downloads()[0].text())
  expect_choice_and_block(tab)
}

fn expect_choice_and_block(tab: BrowserTab) {
  expect loss_rows(tab) == ["Y, +44 70, From today, $0.1800", "Z, +44 70, From today, $0.1800"]
  tab.visit("/lists/{z}")
  expect tab.is_visible("Routed over just A.")
  tab.visit("/lists/{b}")
  expect column(tab, "Rates", 4) == ["$0.0120 since Feb 20", "Blocked since Feb 25"]
}

test "a damaged backup changes nothing" {
  tab = open_small("/lists")
  choose(tab, "Download a backup")
  backup = tab.downloads()[0].text()
  for damaged in [
    "",
    backup.replace(`"id":2`, `"id":1`),
    backup.replace("0.008", "-0.008"),
    backup.replace("2027-03-21", "2026-03-21"),
  ] {
    restore(tab, damaged)
    expect tab.count(role(:alert)) == 1
    tab.click("Cancel")
  }

  expect list_names(tab).size == 4 and tab.is_disabled("Undo")
}

test "past prices can be forgotten, to make room" {
  tab = open_small("/lists/2")
  paste(tab, "Prefix,Price\n44,0.009\n33,delete")
  tab.click("Import")
  forget_the_past(tab)
  expect column(tab, "Rates", 1) == ["+44", "+44 7", "+44 70"]
  tab.click("History of 44")
  expect tab.texts(css("fieldset label")) == ["$0.0090 from Mar 1"]
}
