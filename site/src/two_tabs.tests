// Two tabs on one register: first when both can save, and then when one of them can't, or doesn't
// hear of the other.
import json
import test_tabs { BrowserTab, css, open_tab, role }
import time { Date }
import ./page_fixtures {
  Wipe, a, add_supplier, choose, column, forget_the_past, list_names, open_empty, open_lists,
  open_small, open_unsaved, pick_suppliers, restore, schedule_proposal, storage_is_full, two_routes,
  wipe_out, z,
}
import ./rules/deck { Line }
import ./rules/register { Register }

with test_tabs

test "two tabs' changes are both kept, and neither can undo the other's" {
  first = open_empty("/lists")
  second = open_tab("/lists")
  for (tab, name) in [(first, "East"), (second, "West")] {
    tab.click("Add supplier")
    tab.type("Name", name)
  }

  first.click("Save")
  second.click("Save")
  expect first.is_disabled("Undo")
  first.click("Rate lists")
  expect list_names(first) == ["East", "West"]
  second.click("Undo")
  expect list_names(first) == ["East"]
}

test "another tab's save ends Undo, as the page warned when something was wiped out" {
  tab = open_small("/lists")
  said = wipe_out(tab, each(Wipe.all))
  add_supplier(open_tab("/lists"), "East")
  expect tab.is_disabled("Undo") and said.contains("another tab")
}

test "a proposal that's open in two tabs follows a longer notice, and is scheduled once" {
  first = open_small("/proposals")
  second = open_tab("/lists/3")
  second.click("More for this list")
  second.click("Edit customer")
  second.type("Notice period, days", "14")
  second.click("Save")
  second.click("Proposals")
  expect column(first, "Proposed rates", 2)[1] == "Mar 15 in 14 days"

  first.click("Schedule and give notice")
  expect second.is_disabled("Schedule and give notice")
  expect second.texts(css(".notice summary")) == ["Mar 1: 4 lines"]
  expect second.has_text(css(".notice pre"), "2027-03-15")
}

test "a form that's open follows another tab's choice, and its removal of a supplier" {
  (first, second) = (open_lists("/lists/{z}", lists: two_routes), open_tab("/"))
  first.click("Choose suppliers")
  pick_suppliers(second, ["A"])
  second.click("Save suppliers")
  expect first.is_checked("Just the ones that I choose")
  second.visit("/lists/{a}")
  second.click("More for this list")
  second.click("Remove supplier")
  first.click("Save suppliers")
  expect first.texts(role(:alert)).has("Choose at least one supplier.")
}

fn open_details(tab: BrowserTab) {
  tab.click("More for this list")
  tab.click("Edit customer")
}

fn save_field(tab: BrowserTab, label: Str, text: Str) {
  tab.type(label, text)
  tab.click("Save")
}

test "renaming a customer doesn't shorten a notice period that another tab has just set" {
  (first, second) = (open_small("/lists/3"), open_tab("/lists/3"))
  for tab in [first, second] { open_details(tab) }
  save_field(second, "Notice period, days", "30")
  save_field(first, "Name", "Lumen Ltd")
  first.click("Proposals")
  expect column(first, "Proposed rates", 2)[1] == "Mar 31 in 30 days"
}

table Field | label: Str            | saved: Str | theirs: Str | ours: Str {
  title     | "Name"                | "Lumen"    | "Lumen Ltd" | "Lumen Inc"
  notice    | "Notice period, days" | "7"        | "30"        | "14"
  markup    | "Usual markup, %"     | "10"       | "25"        | "15"
}

test "a form that was open while another tab saved changes only the field that's typed in" {
  (theirs, ours) = (each(Field.all), each(Field.all))
  (first, second) = (open_small("/lists/3"), open_tab("/lists/3"))
  for tab in [first, second] { open_details(tab) }
  save_field(second, theirs.label, theirs.theirs)
  save_field(first, ours.label, ours.ours)

  open_details(second)
  for field in Field.all {
    expected = if field == ours {
      field.ours
    } else if field == theirs {
      field.theirs
    } else {
      field.saved
    }

    expect second.value(field.label) == expected
  }
}

fn expect_proposal(tab: BrowserTab) {
  tab.visit("/proposals")
  expect tab.texts(css(".notice summary")) == ["Mar 1: 2 lines"]
  tab.visit("/lists/{z}")
  tab.click("History of 4470")
  expect tab.texts(css("fieldset label")) == ["Blocked from Mar 1", "$0.2200 from Mar 8"]
}

test "after a failed save, Undo doesn't erase another tab's notice" {
  (first, second) = (open_unsaved(), open_tab("/"))
  schedule_proposal(second, true)
  if not first.is_disabled("Undo") { first.click("Undo") }
  expect_proposal(second)
  expect_proposal(first)
}

test "a tab whose unsaved changes are overtaken says so, offers a backup, and saves again" {
  (first, second) = (open_unsaved(), open_tab("/"))
  schedule_proposal(second, true)
  expect first.texts(role(:alert)) is [said] and said.starts_with("Another tab has saved")
  first.click("Rate lists")
  expect list_names(first) == ["A", "Z"]

  add_supplier(first, "West")
  first.click("Download a backup of them")
  expect first.downloads()[0].text().contains("East")
  first.click("discard them")
  expect first.count(role(:alert)) == 0

  first.visit("/lists")
  expect list_names(first) == ["A", "West", "Z"]
  expect_proposal(first)
}

test "restoring the backup of unsaved changes replaces the other tab's notice, until it's undone" {
  (first, second) = (open_unsaved(), open_tab("/"))
  schedule_proposal(second, true)
  first.click("Download a backup of them")
  restore(first, first.downloads()[0].text())
  first.click("Rate lists")
  expect list_names(first) == ["A", "East", "Z"] and second.count(css(".notice")) == 0
  first.click("Undo")
  expect list_names(first) == ["A", "Z"]
  expect second.texts(css(".notice summary")) == ["Mar 1: 2 lines"]
}

fn stored(tab: BrowserTab) -> Register {
  json.try_decode<Register>(tab.stored(:local, "register") else "") else panic("it's unreadable")
}

// Stores a notice for Z, as another tab would. A tab that's frozen doesn't hear of it.
fn store_notice(tab: BrowserTab, is_heard: Bool) -> Register {
  var newer = stored(tab)
  today = Date.of(2027, 3, 1) else panic("that's a date")
  newer.give_notice(z, [Line { prefix: "4470", from: today, charge: :blocked }], today)
  tab.store(:local, "register", json.encode(newer), is_heard: is_heard)
  newer
}

table Step   | is_aimed_at_z: Bool {
  undo       | false
  redo       | false
  add_list   | false
  forget     | false
  rename_z   | true
  cut_for_z  | true
  remove_z   | true
  start_over | true
  restore    | true
}

fn take_step(tab: BrowserTab, step: Step) {
  tab.click("Rate lists")
  tab.click(css(".list-card b", text: "Z"))
  match step {
    :undo => if not tab.is_disabled("Undo") { tab.click("Undo") }
    :redo => if not tab.is_disabled("Redo") { tab.click("Redo") }
    :add_list => add_supplier(tab, "West")
    :forget => forget_the_past(tab)
    :rename_z => {
      tab.click("More for this list")
      tab.click("Edit customer")
      tab.type("Name", "Y")
      tab.click("Save")
    }
    :cut_for_z => {
      tab.click("Add rate")
      tab.type("Prefix", "4470")
      tab.type("Dollars a minute", "0.01")
      tab.click("Save rate")
    }
    :remove_z => {
      tab.click("More for this list")
      tab.click("Remove customer")
    }
    :start_over => {
      choose(tab, "Start empty…")
      tab.click("Replace")
    }
    :restore => restore(tab, json.encode(Register()))
  }
}

test "no step overwrites what another tab has stored, unless it was shown and aimed at" {
  set_time_limit(120s)
  (has_failed, is_heard, step) = (each(false, true), each(true, false), each(Step.all))
  tab = open_lists("/")
  tab.set_storage_full(has_failed)
  add_supplier(tab, "East")
  add_supplier(tab, "North")
  tab.click("Undo")
  tab.set_storage_full(false)
  newer = store_notice(tab, is_heard)
  tab.click("Proposals")
  expect tab.count(css(".notice")) == if is_heard { 1 } else { 0 }

  take_step(tab, step)
  expect (stored(tab).customers == newer.customers) == not (is_heard and step.is_aimed_at_z)
  expect stored(tab).suppliers.any(it => it.name == "West") == (step == :add_list)
  expect tab.is_visible("Download a backup of them") == has_failed
}

test "a step that's refused for another tab's save says so, shows that, and can be taken again" {
  tab = open_lists("/")
  _ = store_notice(tab, false)
  take_step(tab, :remove_z)
  expect tab.is_visible(
    "Another tab has saved changes that this would overwrite. Check them, and try again."
  )
  tab.click("Proposals")
  expect tab.count(css(".notice")) == 1
  take_step(tab, :remove_z)
  expect stored(tab).customers.is_empty()
}

test "each set of unsaved changes that's overtaken has its own backup, even while storage is full" {
  tab = open_lists("/")
  tab.set_storage_full(true)
  for name in ["East", "West"] {
    add_supplier(tab, name)
    _ = store_notice(tab, true)
    expect not tab.has_text(css("main"), storage_is_full)
  }

  for _ in 0..2 {
    tab.click(css(".banner:first-child button", text: "Download a backup of them"))
    tab.click(css(".banner:first-child button", text: "discard them"))
  }

  expect tab.downloads().map(it => (it.text().contains("East"), it.text().contains("West")))
    == [(true, false), (false, true)]
}

test "unsaved changes don't overwrite what another tab has stored, even if it can't be read" {
  tab = open_unsaved()
  tab.store(:local, "register", "from a later version")
  expect tab.texts(role(:alert)) is [said] and said.starts_with("Another tab has saved")
  expect tab.is_disabled("Undo")
  add_supplier(tab, "West")
  tab.click("Undo")
  expect tab.stored(:local, "register") == "from a later version"
  tab.click("Download a backup now")
  expect tab.downloads()[0].text().contains("East")
}

test "a stranded tab sets its changes aside once another stores a register that it can read" {
  tab = open_unsaved()
  tab.store(:local, "register", "from a later version")
  tab.store(:local, "register", json.encode(Register()))
  expect tab.texts(role(:alert)) is [said] and said.contains("now shows that register")
  add_supplier(tab, "West")
  expect stored(tab).suppliers.map(it => it.name) == ["West"]
}
