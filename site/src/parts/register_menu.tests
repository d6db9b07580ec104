import json
import test_tabs { BrowserTab, css, open_blank_tab, open_tab, role, wait }
import ../page_fixtures {
  add_supplier, b, choose, column, forget_the_past, list_names, loss_rows, open_small, open_z_on_a,
  paste, restore, save_rate, y, z,
}
import ../rules/register { Register }

with test_tabs

test "the sample gives way to an empty register, for good" {
  tab = open_tab("/")
  tab.click("start your own register")
  tab.reload()
  expect tab.is_visible("Add supplier")
    and list_names(tab).is_empty()
    and tab.count(css(".banner")) == 0
}

test "starting over asks first, and a backup brings everything back" {
  tab = open_small("/lists")
  choose(tab, "Download a backup")
  choose(tab, "Start empty…")
  tab.click("Cancel")
  expect list_names(tab).size == 4
  choose(tab, "Load the sample…")
  tab.click("Replace")
  expect list_names(tab).size == 6
  choose(tab, "Restore a backup…")
  tab.add_file("backup.json", "application/json", tab.downloads()[0].text().bytes)
  tab.drop_files(css(".drop-zone"), ["backup.json"])
  expect list_names(tab) == ["North", "South", "Lumen", "Harbor"]
}

test "a choice and a block outlast a reload, forgetting the past and a backup" {
  tab = open_z_on_a()
  save_rate(tab, b, "4470", none, "2027-02-25")
  expect_choice_and_block(tab)
  tab.reload()
  expect_choice_and_block(tab)
  forget_the_past(tab)
  expect_choice_and_block(tab)
  choose(tab, "Download a backup")
  choose(tab, "Start empty…")
  tab.click("Replace")
  restore(tab, tab.downloads()[0].text())
  expect_choice_and_block(tab)
}

fn expect_choice_and_block(tab: BrowserTab) {
  expect loss_rows(tab) == ["Y, +44 70, From today, $0.1800", "Z, +44 70, From today, $0.1800"]
  tab.visit("/lists/{z}")
  expect tab.is_visible("Routed over just A.")
  tab.visit("/lists/{b}")
  expect column(tab, "Rates", 4) == ["$0.0120 since Feb 20", "Blocked since Feb 25"]
}

// This is how the page wrote a register before it had choices and blocks.
const older_backup = [
  `{"suppliers":[{"id":1,"name":"A","deck":{"listings":{`,
  `"44":{"destination":"","history":{"changes":[{"from":"2027-02-20","price":0.010000}]}},`,
  `"447":{"destination":"","history":{"changes":[{"from":"2027-02-20","price":0.015000}]}},`,
  `"4470":{"destination":"","history":{"changes":[{"from":"2027-02-20","price":0.200000}]}}}}},`,
  `{"id":2,"name":"B","deck":{"listings":{`,
  `"44":{"destination":"","history":{"changes":[{"from":"2027-02-20","price":0.012000}]}}}}}],`,
  `"customers":[`,
  `{"id":3,"name":"Y","terms":{"notice_days":7,"markup":10},"notices":[],"deck":{"listings":{`,
  `"44":{"destination":"","history":{"changes":[{"from":"2027-02-20","price":0.020000}]}}}}},`,
  `{"id":4,"name":"Z","terms":{"notice_days":7,"markup":10},"notices":[],"deck":{"listings":{`,
  `"44":{"destination":"","history":{"changes":[{"from":"2027-02-20","price":0.020000}]}}}}}],`,
  `"next_id":5}`,
].join("")

test "an older backup or saved register opens with every customer on all suppliers" {
  tab = open_z_on_a()
  if each(true, false) {
    restore(tab, older_backup)
  } else {
    tab.store(:local, "register", older_backup)
    tab.reload()
  }

  tab.click("Losses")
  expect tab.is_visible("Nothing is sold below cost")
  for id in [y, z] {
    tab.visit("/lists/{id}")
    expect tab.is_visible("Routed over all suppliers.")
  }
}

test "a damaged backup changes nothing" {
  tab = open_small("/lists")
  choose(tab, "Download a backup")
  backup = tab.downloads()[0].text()
  for damaged in [
    "",
    backup.replace(`"id":2`, `"id":1`),
    backup.replace("0.008", "-0.008"),
    backup.replace("2027-03-21", "2026-03-21"),
  ] {
    restore(tab, damaged)
    expect tab.count(role(:alert)) == 1
    tab.click("Cancel")
  }

  expect list_names(tab).size == 4 and tab.is_disabled("Undo")
}

test "changes that can't be saved are reported, and can still be backed up" {
  tab = open_small("/lists")
  tab.set_storage_full(true)
  for name in ["East", "West"] { add_supplier(tab, name) }
  tab.click("Download a backup now")
  expect tab.downloads()[0].text().contains("East") and tab.downloads()[0].text().contains("West")
}

test "a saved register that can't be read is reported" {
  tab = open_blank_tab()
  tab.store(:local, "register", "garbage")
  tab.visit("/")
  expect tab.has_text(role(:alert), "The saved register couldn't be read")
}

test "past prices can be forgotten, to make room" {
  tab = open_small("/lists/2")
  paste(tab, "Prefix,Price\n44,0.009\n33,delete")
  tab.click("Import")
  forget_the_past(tab)
  expect column(tab, "Rates", 1) == ["+44", "+44 7", "+44 70"]
  tab.click("History of 44")
  expect tab.texts(css("fieldset label")) == ["$0.0090 from Mar 1"]
}

test "starting over doesn't promise an Undo that's gone by morning" {
  tab = open_small("/lists")
  choose(tab, "Start empty…")
  warning = tab.texts(css("dialog"))[0]
  tab.click("Replace")
  wait(16h)
  expect tab.is_disabled("Undo") and warning.contains("until midnight")
}

type Wipe = start_empty | load_sample | restore_backup | remove_list

// Does away with the supplier North, and returns what the page said about it.
fn wipe_out(tab: BrowserTab, wipe: Wipe) -> Text {
  if wipe == :remove_list {
    tab.click("North")
    tab.click("More for this list")
    tab.click("Remove supplier")
    return tab.screen()
  }

  if wipe == :restore_backup { return restore(tab, json.encode(Register())) }

  choose(tab, if wipe == :start_empty { "Start empty…" } else { "Load the sample…" })
  said = tab.screen()
  tab.click("Replace")
  said
}

table Interlude | words: Str? {
  browsing      | none
  midnight      | "midnight"
  reload        | "a reload"
  other_tab     | "another tab"
}

test "Undo brings back what was wiped out, unless the page warned of what came between" {
  (wipe, interlude) = (each(Wipe.all), each(Interlude.all))
  tab = open_small("/lists")
  said = wipe_out(tab, wipe)
  expect not list_names(tab).has("North")

  match interlude {
    :browsing => {
      tab.click("Losses")
      wait(1h)
      tab.click("Rate lists")
    }
    :midnight => wait(16h)
    :reload => tab.reload()
    :other_tab => add_supplier(open_tab("/lists"), "East")
  }

  if interlude.words is some(words) {
    expect tab.is_disabled("Undo") and said.contains(words)
  } else {
    tab.click("Undo")
    expect list_names(tab) == ["North", "South", "Lumen", "Harbor"]
  }
}
