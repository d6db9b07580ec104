// Two tabs on one register, when one of them can't save or doesn't hear of the other.
import json
import test_tabs { BrowserTab, css, open_tab, role }
import time { Date }
import ./page_fixtures {
  add_supplier, choose, forget_the_past, list_names, open_lists, restore, schedule_proposal, z,
}
import ./rules/deck { Line }
import ./rules/register { Register }

with test_tabs

const full = "This browser couldn't save your last change, perhaps because its storage is full."

// The tab couldn't store the supplier East, but there's room again.
fn open_unsaved() -> BrowserTab {
  tab = open_lists("/")
  tab.set_storage_full(true)
  add_supplier(tab, "East")
  expect tab.has_text(role(:alert), full)
  tab.set_storage_full(false)
  tab
}

fn expect_proposal(tab: BrowserTab) {
  tab.visit("/proposals")
  expect tab.texts(css(".notice summary")) == ["Mar 1: 2 lines"]
  tab.visit("/lists/{z}")
  tab.click("History of 4470")
  expect tab.texts(css("fieldset label")) == ["Blocked from Mar 1", "$0.2200 from Mar 8"]
}

test "after a failed save, Undo doesn't erase another tab's notice" {
  (first, second) = (open_unsaved(), open_tab("/"))
  schedule_proposal(second, true)
  if not first.is_disabled("Undo") { first.click("Undo") }
  expect_proposal(second)
  expect_proposal(first)
}

test "a tab whose unsaved changes are overtaken says so, offers a backup, and saves again" {
  (first, second) = (open_unsaved(), open_tab("/"))
  schedule_proposal(second, true)
  expect first.texts(role(:alert)) is [said] and said.starts_with("Another tab has saved")
  first.click("Rate lists")
  expect list_names(first) == ["A", "Z"]

  add_supplier(first, "West")
  first.click("Download a backup of them")
  expect first.downloads()[0].text().contains("East")
  first.click("discard them")
  expect first.count(role(:alert)) == 0

  first.visit("/lists")
  expect list_names(first) == ["A", "West", "Z"]
  expect_proposal(first)
}

test "with no second tab, making room saves what was waiting" {
  tab = open_unsaved()
  add_supplier(tab, "West")
  expect tab.count(role(:alert)) == 0
  tab.visit("/lists")
  expect list_names(tab) == ["A", "East", "West", "Z"]
}

fn stored(tab: BrowserTab) -> Register {
  json.try_decode<Register>(tab.stored(:local, "register") else "") else panic("it's unreadable")
}

// Stores a notice for Z, as another tab would. A tab that's frozen doesn't hear of it.
fn store_notice(tab: BrowserTab, is_heard: Bool) -> Register {
  var newer = stored(tab)
  today = Date.of(2027, 3, 1) else panic("that's a date")
  newer.give_notice(z, [Line { prefix: "4470", from: today, price: none, is_blocked: true }], today)
  tab.store(:local, "register", json.encode(newer), is_heard: is_heard)
  newer
}

table Step   | is_aimed_at_z: Bool {
  undo       | false
  redo       | false
  add_list   | false
  forget     | false
  rename_z   | true
  cut_for_z  | true
  remove_z   | true
  start_over | true
  restore    | true
}

fn take_step(tab: BrowserTab, step: Step) {
  tab.click("Rate lists")
  tab.click(css(".list-card b", text: "Z"))
  match step {
    :undo => if not tab.is_disabled("Undo") { tab.click("Undo") }
    :redo => if not tab.is_disabled("Redo") { tab.click("Redo") }
    :add_list => add_supplier(tab, "West")
    :forget => forget_the_past(tab)
    :rename_z => {
      tab.click("More for this list")
      tab.click("Edit customer")
      tab.type("Name", "Y")
      tab.click("Save")
    }
    :cut_for_z => {
      tab.click("Add rate")
      tab.type("Prefix", "4470")
      tab.type("Dollars a minute", "0.01")
      tab.click("Save rate")
    }
    :remove_z => {
      tab.click("More for this list")
      tab.click("Remove customer")
    }
    :start_over => {
      choose(tab, "Start empty…")
      tab.click("Replace")
    }
    :restore => restore(tab, json.encode(Register()))
  }
}

test "no step overwrites what another tab has stored, unless it was shown and aimed at" {
  set_time_limit(120s)
  (has_failed, is_heard, step) = (each(false, true), each(true, false), each(Step.all))
  tab = open_lists("/")
  tab.set_storage_full(has_failed)
  add_supplier(tab, "East")
  add_supplier(tab, "North")
  tab.click("Undo")
  tab.set_storage_full(false)
  newer = store_notice(tab, is_heard)
  tab.click("Proposals")
  expect tab.count(css(".notice")) == if is_heard { 1 } else { 0 }

  take_step(tab, step)
  expect (stored(tab).customers == newer.customers) == not (is_heard and step.is_aimed_at_z)
  expect stored(tab).suppliers.any(it => it.name == "West") == (step == :add_list)
  expect tab.is_visible("Download a backup of them") == has_failed
}

test "a step that's refused for another tab's save says so, shows that, and can be taken again" {
  tab = open_lists("/")
  _ = store_notice(tab, false)
  take_step(tab, :remove_z)
  expect tab.is_visible(
    "Another tab has saved changes that this would overwrite. Check them, and try again."
  )
  tab.click("Proposals")
  expect tab.count(css(".notice")) == 1
  take_step(tab, :remove_z)
  expect stored(tab).customers.is_empty()
}

test "each set of unsaved changes that's overtaken has its own backup, even while storage is full" {
  tab = open_lists("/")
  tab.set_storage_full(true)
  for name in ["East", "West"] {
    add_supplier(tab, name)
    _ = store_notice(tab, true)
    expect not tab.has_text(css("main"), full)
  }

  for _ in 0..2 {
    tab.click(css(".banner:first-child button", text: "Download a backup of them"))
    tab.click(css(".banner:first-child button", text: "discard them"))
  }

  expect tab.downloads().map(it => (it.text().contains("East"), it.text().contains("West")))
    == [(true, false), (false, true)]
}

test "unsaved changes don't overwrite what another tab has stored, even if it can't be read" {
  tab = open_unsaved()
  tab.store(:local, "register", "from a later version")
  expect tab.texts(role(:alert)) is [said] and said.starts_with("Another tab has saved")
  expect tab.is_disabled("Undo")
  add_supplier(tab, "West")
  tab.click("Undo")
  expect tab.stored(:local, "register") == "from a later version"
  tab.click("Download a backup now")
  expect tab.downloads()[0].text().contains("East")
}
