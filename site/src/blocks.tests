// Blocks, each followed from its entry to the screens that show it.
import test_tabs { BrowserTab, css }
import ./page_fixtures {
  a, b, column, enter_rate, look_up, loss_rows, open_lists, open_z_on_a, paste, previewed_shifts,
  save_rate, two_routes, z,
}

with test_tabs

test "a supplier's imported block sends the call to a dearer one, but for a longer prefix" {
  tab = open_lists("/lists/{b}", lists: two_routes)
  row = each("4470,0,Blocked", "4470,,blocked", "4470,BLOCK,")
  paste(tab, "Prefix,Rate,Status\n{row}\n44701,0.013,New")
  expect previewed_shifts(tab)[0] == "+44 70 From today $0.0120 by 44 → Blocked by 4470"
  tab.click("Import")
  expect loss_rows(tab) == ["Y, +44 70, From today, $0.1800", "Z, +44 70, From today, $0.1800"]
  expect column(tab, "Losses", 4) == ["+44 7045678901", "+44 7045678901"]
  expect column(tab, "Losses", 6) == ["$0.2000 A, by 4470", "$0.2000 A, by 4470"]
  expect look_up(tab, "2027-03-01").rows.last()
    == "B charges by 44701, and not the block on 4470: $0.0130 cheapest"
}

test "a row that's both a block and a deletion is refused, as an unknown status is" {
  tab = open_lists("/lists/{b}", lists: two_routes)
  saved = tab.stored(:local, "register")
  row = each("4470,delete,Blocked", "4470,0,Pending Delete")
  paste(tab, "Prefix,Rate,Status\n{row}\n44701,0.013,New")
  expect tab.texts(css(".problems li")) is [problem] and problem.starts_with("Row 2:")
  tab.click("Import")
  expect tab.stored(:local, "register") == saved
}

// B blocks 4470 from March 5, and prices it from March 12.
fn open_blocked_week() -> BrowserTab {
  tab = open_lists("/", lists: two_routes)
  save_rate(tab, b, "4470", none, "2027-03-05")
  save_rate(tab, b, "4470", "0.014", "2027-03-12")
  tab
}

fn both_lose(days: Str) -> List<Text> {
  ["Y, +44 70, {days}, $0.1800", "Z, +44 70, {days}, $0.1800"]
}

test "a block lasts until its prefix's next entry, and can be erased" {
  tab = open_blocked_week()
  expect column(tab, "Rates", 5) == ["–", "Blocked from Mar 5"]
  expect loss_rows(tab) == both_lose("Mar 5 to Mar 11")
  tab.visit("/lists/{b}")
  tab.click("History of 4470")
  expect tab.texts(css("fieldset label")) == ["Blocked from Mar 5", "$0.0140 from Mar 12"]
  tab.click("Blocked from Mar 5")
  tab.click("Erase entry")
  expect loss_rows(tab) == []
}

test "deleting a blocked prefix ends the block, and its numbers fall back" {
  tab = open_blocked_week()
  tab.click("Delete 4470")
  expect tab.is_visible("This also cancels 1 later price and 1 later block for it.")
  tab.type("From", "2027-03-09")
  expect tab.texts(css(".ladder li")) == ["+44 70 deleted Blocked", "+44 takes over $0.0120"]
  expect previewed_shifts(tab)[0]
    == "+44 70 Mar 9 to Mar 11 Blocked by 4470 last $0.0120 → $0.0120 by 44"
  tab.click("Delete prefix")
  expect loss_rows(tab) == both_lose("Mar 5 to Mar 8")
}

test "a whole list ends a block that it leaves out" {
  tab = open_blocked_week()
  paste(tab, "Prefix,Rate,Effective\n44,0.012,2027-03-10")
  tab.click("This is the whole list, so delete any other prefix")
  tab.click("Import")
  expect loss_rows(tab) == both_lose("Mar 5 to Mar 9")
}

test "a list, Look up and the overlay show a block with its prefix" {
  tab = open_lists("/", lists: two_routes)
  enter_rate(tab, a, "447", none, "2027-03-01")
  expect previewed_shifts(tab) == ["+44 7 From today $0.0150 by 447 → Blocked by 447"]
  tab.click("Save rate")
  expect column(tab, "Rates", 3) == ["In force", "Blocked", "In force"]
  expect column(tab, "Rates", 4)[1] == "Blocked since Mar 1"
  expect column(tab, "Rates", 6) == ["No rate", "$0.0100 by 44", "Blocked by 447"]
  tab.visit("/lookup?number=447123456789")
  expect tab.texts(css(".trace li"))[2] == "A by 447, and not 44 at $0.0100 +44 7123456789 Blocked"
  tab.click("See it in the overlay")
  expect tab.texts(css(".lane[aria-label=A] .block")) == ["44 0.0100", "447 Blocked", "4470 0.2000"]
}

test "a list that's downloaded imports again with its blocks" {
  tab = open_blocked_week()
  tab.click("More for this list")
  tab.click("Download as CSV")
  file = tab.downloads()[0].text()
  tab.visit("/lists/{a}")
  paste(tab, file)
  tab.click("Import")
  tab.click("History of 4470")
  expect tab.texts(css("fieldset label"))
    == ["$0.2000 from Feb 20", "Blocked from Mar 5", "$0.0140 from Mar 12"]
}

test "a customer's block needs no notice and ends its loss, and reopening it dearer does need one" {
  tab = open_z_on_a()
  save_rate(tab, z, "4470", none, "2027-03-01")
  expect loss_rows(tab) == []
  expect look_up(tab, "2027-03-01").rows[3] == "Z by 4470, and not 44 at $0.0200: Blocked not sold"
  enter_rate(tab, z, "4470", "0.22", "2027-03-07")
  expect tab.is_disabled("Save rate")
  tab.click("They've already had their notice")
  expect not tab.is_disabled("Save rate")
  (price, from) = each(("0.22", "2027-03-08"), ("0.02", "2027-03-03"))
  save_rate(tab, z, "4470", price, from)
}

test "a proposal doesn't reopen a range that's blocked later" {
  tab = open_z_on_a()
  save_rate(tab, z, "447", none, "2027-03-15")
  expect loss_rows(tab) == ["Z, +44 70, Now to Mar 14, $0.1800"]
  tab.visit("/proposals?customer={z}")
  tab.click("Schedule and give notice")
  expect ["07", "08", "14", "15"].map(day => look_up(tab, "2027-03-{day}").rows[3]) == [
    "Z pays by 44: $0.0200 loses $0.1800",
    "Z pays by 4470, and not 44 at $0.0200: $0.2200 earns $0.0200",
    "Z pays by 4470, and not 44 at $0.0200: $0.2200 earns $0.0200",
    "Z by 447, and not 44 at $0.0200: Blocked not sold",
  ]
}
