// "Block them until then", followed from the proposal to the letter, Look up and Losses.
import test_tabs { BrowserTab, css, role }
import ./page_fixtures {
  Lists, Rows, cheap_costs, column, look_up, loss_rows, open_lists, proposed_lines, usual_price, z,
}
import ./rules/customers { NoticeDays }

with test_tabs

const tick = "Block them until then"
const schedule = "Schedule and give notice"
const y_loses = "Y, +44 70, From today, $0.1800"

// Opens Z's proposal, which isn't the first customer's. `dear` has A's rows beside the cheap ones.
fn open_z_proposal(dear: Rows = ["4470,0.2"], notice_days: NoticeDays = 7) -> BrowserTab {
  lists = Lists { a: cheap_costs + dear, y: some(usual_price), z_notice_days: notice_days }
  open_lists("/proposals?customer={z}", lists: lists)
}

fn z_pays(tab: BrowserTab, days: [Str], number: Str = "447012345678") -> List<Text> {
  days.map(day => look_up(tab, "2027-{day}", number: number).prices["Z"])
}

test "a ticked proposal blocks a range until its increase, and the letter and its CSV say so" {
  tab = open_z_proposal()
  tab.click(tick)
  expect proposed_lines(tab) == ["+44 70, Mar 1 today, Blocked", "+44 70, Mar 8 in 7 days, $0.2200"]
  expect column(tab, "Proposed rates", 3) == ["Block", "Increase"]
  tab.click(schedule)
  expect tab.is_visible("Nothing loses money meanwhile") and tab.is_disabled(schedule)
  tab.click("Copy letter")
  expect tab.copied()?.lines()[3..] == [
    "Blocks start on their own dates, without notice. A blocked call isn't carried.",
    "",
    "2027-03-01  +44 70        Blocked    United Kingdom",
    "2027-03-08  +44 70        $0.2200    United Kingdom",
  ]
  tab.click("Download CSV")
  expect tab.downloads()[0].text().lines()[1..]
    == ["4470,United Kingdom,blocked,2027-03-01", "4470,United Kingdom,0.2200,2027-03-08"]
  expect loss_rows(tab) == [y_loses]
  expect z_pays(tab, ["02-28", "03-01", "03-07", "03-08"])
    == ["$0.0200", "Blocked", "Blocked", "$0.2200"]
}

test "one Undo takes back the blocks, the increases and the notice" {
  tab = open_z_proposal()
  saved = tab.stored(:local, "register")
  tab.click(tick)
  tab.click(schedule)
  tab.click("Undo")
  expect tab.count(css(".notice")) == 0 and tab.stored(:local, "register") == saved
  expect loss_rows(tab) == [y_loses, "Z, +44 70, From today, $0.1800"]
}

test "without the tick nothing is blocked, and the letter doesn't speak of blocks" {
  tab = open_z_proposal()
  expect proposed_lines(tab) == ["+44 70, Mar 8 in 7 days, $0.2200"]
  tab.click(schedule)
  expect not tab.texts(css(".notice pre"))[0].contains("lock")
  expect loss_rows(tab) == [y_loses, "Z, +44 70, Now to Mar 7, $0.1800"]
}

test "the box is unticked whenever a customer's proposal is opened" {
  tab = open_z_proposal()
  for way in ["Y", "Z"] {
    tab.click(tick)
    tab.click(way)
    expect not tab.is_checked(tick) and proposed_lines(tab).size == 1
  }

  tab.click(tick)
  tab.click("Losses")
  tab.back()
  expect not tab.is_checked(tick)
}

test "a block lasts until a start that's been put off" {
  tab = open_z_proposal()
  tab.click(tick)
  tab.type("Start no sooner than", "2027-03-05")
  expect tab.texts(role(:alert))
    == ["That day is inside the notice period, so no increase starts before Mar 8."]
  tab.type("Start no sooner than", "2027-03-15")
  tab.click(schedule)
  expect z_pays(tab, ["03-01", "03-14", "03-15"]) == ["Blocked", "Blocked", "$0.2200"]
}

test "a block waits for its loss" {
  tab = open_z_proposal(dear: ["4470,0.2,2027-03-04"])
  tab.click(tick)
  tab.click(schedule)
  expect z_pays(tab, ["03-03", "03-04", "03-07", "03-08"])
    == ["$0.0200", "Blocked", "Blocked", "$0.2200"]
}

test "the tick adds nothing for a loss that begins after the notice" {
  tab = open_z_proposal(dear: ["4470,0.2,2027-03-20"])
  tab.click(tick)
  expect proposed_lines(tab) == ["+44 70, Mar 20 in 19 days, $0.2200"]
}

const brief: Rows = ["4470,0.2", "4470,0.015,2027-03-05"]

test "a block ends with its loss, and can be scheduled with no increase" {
  tab = open_z_proposal(dear: brief)
  expect proposed_lines(tab) == [] and tab.is_disabled(schedule)
  tab.click(tick)
  expect proposed_lines(tab) == ["+44 70, Mar 1 today, Blocked", "+44 70, Mar 5 in 4 days, $0.0200"]
  expect column(tab, "Proposed rates", 3) == ["Block", "Block ends The prefix is deleted again"]
  tab.click(schedule)
  expect tab.is_visible("Nothing loses money from Mar 1 on, so there's nothing to propose.")
  expect z_pays(tab, ["03-01", "03-04", "03-05", "03-08"])
    == ["Blocked", "Blocked", "$0.0200", "$0.0200"]
}

test "a range that's left out isn't blocked" {
  tab = open_z_proposal(dear: ["4470,0.2", "4487,0.1"])
  tab.click(tick)
  tab.click(css("tr:last-child [aria-label='Leave out 4487']"))
  tab.click(schedule)
  expect loss_rows(tab).filter(row => row.starts_with("Z")) == ["Z, +44 87, From today, $0.0800"]
  expect z_pays(tab, ["02-28", "03-01", "03-07", "03-08"])
    == ["$0.0200", "Blocked", "Blocked", "$0.2200"]
  expect z_pays(tab, ["03-01", "03-08"], number: "448712345678") == ["$0.0200", "$0.0200"]
}

test "a range with just a block can be left out, and is then kept out of a broader block" {
  tab = open_z_proposal(dear: brief + ["44701,0.3", "44701,0.015,2027-03-03"])
  tab.click(tick)
  tab.click("Leave out 44701")
  expect proposed_lines(tab)[2..]
    == ["+44 701, Mar 1 today, $0.0200", "+44 701, Mar 5 in 4 days, $0.0200"]
  expect column(tab, "Proposed rates", 3)[2] == "No change Keeps it out of a broader block"
}

test "with no notice period there's nothing to block" {
  tab = open_z_proposal(notice_days: 0)
  if each(true, false) { tab.click(tick) }
  expect proposed_lines(tab) == ["+44 70, Mar 1 today, $0.2200"]
}
