// The kinds of file that suppliers send, each followed from the import to the Losses screen.
import test_tabs { BrowserTab, css, role }
import ./page_fixtures {
  Lists, Rows, a, cheap_costs, column, look_up, loss_rows, open_lists, paste, usual_costs, z,
}

with test_tabs

const whole_list = "This is the whole list, so delete any other prefix"

// Opens a list's import with this file in it.
fn open_import(file: Str, lists: Lists = Lists { a: cheap_costs }, id: Int = a) -> BrowserTab {
  tab = open_lists("/lists/{id}", lists: lists)
  paste(tab, file)
  tab
}

fn columns_said(tab: BrowserTab) -> List<Text> {
  (terms, values) = (tab.texts(css(".columns-read dt")), tab.texts(css(".columns-read dd")))
  List.filled_by(terms.size, at => "{terms[at]}: {values[at]}")
}

fn losses_after_import(tab: BrowserTab) -> List<Text> {
  tab.click("Import")
  loss_rows(tab, with_prices: true)
}

// Returns what's said to be wrong with a file, having checked that it can't change the register.
fn refusal_of(file: Str) -> List<Text> {
  tab = open_import(file)
  saved = tab.stored(:local, "register")
  problems = tab.texts(css(".problems li"))
  tab.click(whole_list)
  tab.click("Import")
  expect tab.stored(:local, "register") == saved and tab.is_disabled("Undo")
  problems
}

test "a new rate beside the old one is the price" {
  tab = open_import("Prefix,Rate,New Rate,Effective Date\n447,0.015,0.05,2027-03-15")
  expect columns_said(tab)
    == ["Prefix: “Prefix”", "Price: “New Rate”", "Start date: “Effective Date”", "Ignored: “Rate”"]
  expect losses_after_import(tab)
    == ["Z, +44 7, From Mar 15, $0.0200 by 44, $0.0500 A, by 447, $0.0300"]
  expect tab.texts(css(".figures dd"))[2] == "Mar 8, in 7 days"
}

test "a file with two prices is refused" {
  expect refusal_of("Prefix,Price,Rate\n447,0.05,0.06")
    == ["“Price” and “Rate” could each be the price. Keep just one."]
}

test "a price starts on the day that it's valid from" {
  tab = open_import("Prefix,Rate,Valid From\n44,0.03,2027-03-15")
  expect losses_after_import(tab)
    == ["Z, +44, From Mar 15, $0.0200 by 44, $0.0300 A, by 44, $0.0100"]
  for (day, cost) in [("2027-03-14", "$0.0100"), ("2027-03-15", "$0.0300")] {
    expect look_up(tab, day, number: "442079460000").prices.values() == ["$0.0200", cost]
  }
}

test "a file whose dates are under an unknown heading is refused" {
  expect refusal_of("Prefix,Rate,Applies\n44,0.03,2027-03-15") == [
    "“Applies” holds a date, but no column is named as the start date. If it's the start date, rename it Effective, and otherwise remove it.",
  ]
}

test "an end date isn't to be renamed as the start date" {
  expect refusal_of("Prefix,Price,End Date\n4470,0.01,2027-03-20") == [
    "“End Date” holds a date, but no column is named as the start date. If it's the start date, rename it Effective, and otherwise remove it.",
  ]
}

test "a cut starts on its Start Date, and on its Date only if that's all there is" {
  (file, said) = each(
    (
      "Prefix,Price,Date,Start Date\n4470,0.01,2027-02-25,2027-03-15",
      "Start date: “Start Date”, Ignored: “Date”",
    ),
    ("Prefix,Price,Date\n4470,0.01,2027-03-15", "Start date: “Date”, Ignored: No columns"),
  )
  tab = open_import(file, lists: Lists {})
  expect columns_said(tab)[2..].join(", ") == said
  tab.click("Import")
  expect loss_rows(tab) == ["Z, +44 70, Now to Mar 14, $0.1800"]
}

test "a prefix has to include the country code that's beside it" {
  expect refusal_of("Country Code,Code,Rate\n44,70,0.09")
    == ["Row 2: the prefix must include the country code, and “70” doesn't begin with 44."]
  expect losses_after_import(open_import("Country Code,Code,Rate\n{each("44", "GB")},4470,0.09"))
    == ["Z, +44 70, From today, $0.0200 by 44, $0.0900 A, by 4470, $0.0700"]
}

const several_prefixes: List<Text> = [
  "4471-4479", "4471-9", "447-449", "4471 4472", "4471–4479", "4471/4472", "44710000-44719999",
]

const one_each = "Its digits may be broken only straight after the country code, and each prefix needs its own row."

test "several prefixes in one cell are refused" {
  written = each(several_prefixes)
  expect refusal_of("Prefix,Rate\n{written},0.09")
    == ["Row 2: “{written}” isn't a prefix. {one_each}"]
}

test "several prefixes are refused in Add rate too" {
  tab = open_lists("/lists/{a}", lists: Lists { a: cheap_costs })
  tab.click("Add rate")
  tab.type("Prefix", each(several_prefixes))
  tab.type("Dollars a minute", "0.09")
  tab.click("Save rate")
  expect tab.texts(role(:alert))
    == ["A prefix has 1 to 15 digits, and begins with the country code. {one_each}"]
  expect tab.is_disabled("Undo")
}

test "a prefix may be broken after its country code, and a number anywhere" {
  tab = open_import("Prefix,Price\n1-809,0.05\n+1 (876),0.2\n44-7624,0.1")
  tab.click("Import")
  expect column(tab, "Rates", 1) == ["+1 809", "+1 876", "+44", "+44 7", "+44 7624"]
  tab.click("Look up")
  tab.type("Dialed number", "+44 (20) 7946-0000")
  expect tab.texts(css(".trace mark")) == ["+44", "+44"]
  expect tab.texts(css(".trace .price")) == ["$0.0200", "$0.0100"]
}

test "a price that isn't in dollars is refused" {
  heading = each("Rate (EUR)", "Rate (cents)")
  expect refusal_of("Prefix,{heading}\n447,0.019") == [
    "“{heading}” isn't in dollars a minute. A price heading's brackets may only say USD, $, USD/min or $/min.",
  ]
}

test "a row in another currency is refused" {
  expect refusal_of("Prefix,Rate,Currency\n447,0.019,EUR")
    == ["Row 2: the currency is “EUR”, and prices have to be in USD."]
}

test "a file that says it's in dollars imports" {
  tab = open_import("Prefix,Rate (usd),Currency\n447,0.019,USD")
  tab.click("Import")
  expect column(tab, "Rates", 4) == ["$0.0100 since Feb 20", "$0.0190 since Mar 1"]
}

test "a file with no dates starts today, and the page says what it ignored" {
  tab = open_import("Prefix,Price,Billing\n447,0.03,60/60")
  expect columns_said(tab) == [
    "Prefix: “Prefix”",
    "Price: “Price”",
    "Start date: The file has no start date column",
    "Ignored: “Billing”",
  ]
  expect losses_after_import(tab)
    == ["Z, +44 7, From today, $0.0200 by 44, $0.0300 A, by 447, $0.0100"]
}

test "the columns that are shown follow the file" {
  tab = open_import("Currency,Name,USD,Valid From,Code\n$,UK,0.03,,44")
  expect columns_said(tab) == [
    "Prefix: “Code”",
    "Price: “USD”",
    "Start date: “Valid From”",
    "Also read: “Currency”, “Name”",
    "Ignored: No columns",
  ]
  tab.type(css("textarea"), "Code,Code,Rate,\n44,33,0.03,")
  expect columns_said(tab)[0] == "Prefix: “Code” (column 1)"
  expect columns_said(tab)[3] == "Ignored: “Code” (column 2), Column 4"
  tab.type(css("textarea"), "Code,Rate,Price")
  expect columns_said(tab) == []
}

// B is too dear to take any call that A carries.
const dear_b = Lists { b: some(["44,0.25"]) }

const known_statuses = "A price's status is blank, a number, or one of: new, added, active, current, same, unchanged, no change, increase, increased, decrease, decreased. A deletion's is one of: delete, deleted, remove, removed, closed. A block's is block or blocked."

test "a range with an unknown status isn't imported as a free route" {
  status = each("Barred", "Pending Delete")
  tab = open_import("Prefix,Rate,Status\n44,0.011,Increase\n4470,0,{status}", lists: dear_b)
  expect tab.texts(css(".problems li"))
    == ["Row 3: the status “{status}” isn't one that the page knows. {known_statuses}"]
  tab.click("Import")
  tab.click("Cancel")
  expect column(tab, "Rates", 4)[0] == "$0.0100 since Feb 20" and tab.is_disabled("Undo")
  expect loss_rows(tab, with_prices: true)
    == ["Z, +44 70, From today, $0.0200 by 44, $0.2000 A, by 4470, $0.1800"]
}

test "a row whose status is a known word, a number or blank is a price" {
  file = each(
    "Prefix,Rate,Status\n44,0.01,No Change\n4470,0.19,DECREASE\n4471,0.02,",
    "Prefix,Rate,Change\n4470,0.19,-5%",
  )
  expect losses_after_import(open_import(file, lists: dear_b))
    == ["Z, +44 70, From today, $0.0200 by 44, $0.1900 A, by 4470, $0.1700"]
}

const from_march_15 = "Prefix,Rate,Effective\n44,0.011,2027-03-15\n447,0.016,2027-03-15"

test "a whole list deletes nothing until its rows begin" {
  tab = open_import(from_march_15, lists: dear_b)
  tab.click(whole_list)
  expect tab.texts(css(".takeover")) == ["This list takes over on Mar 15."]
  expect losses_after_import(tab)
    == ["Z, +44 70, Now to Mar 14, $0.0200 by 44, $0.2000 A, by 4470, $0.1800"]
  expect look_up(tab, "2027-03-15", number: "447012345678").prices["A"] == "$0.0160"
  expect tab.texts(css(".trace small"))[1].starts_with("by 447,")
}

test "only a whole list cancels the prices that were scheduled for after it" {
  scheduled: Rows = ["447,0.018,2027-03-10", "44,0.09,2027-03-20"]
  tab = open_import(from_march_15, lists: Lists { ..dear_b, a: usual_costs + scheduled })
  is_whole = each(true, false)
  if is_whole { tab.click(whole_list) }
  tab.click("Import")
  expect look_up(tab, "2027-03-12", number: "4471").prices["A"] == "$0.0180"
  expect look_up(tab, "2027-03-15", number: "4471").prices["A"] == "$0.0160"
  expect look_up(tab, "2027-03-25", number: "4420").prices["A"]
    == if is_whole { "$0.0110" } else { "$0.0900" }
}

test "the preview counts the prices and deletions that give way to a whole list" {
  scheduled: Rows = [
    "447,0.018,2027-03-10", "44,0.09,2027-03-20", "447,delete,2027-03-22", "44,0.011,2027-03-24",
  ]
  lists = Lists { ..dear_b, a: usual_costs + scheduled }
  tab = open_import(from_march_15, lists: lists)
  expect tab.count(css(".takeover")) == 0 and tab.count(css(".shifts li")) == 2
  tab.click(whole_list)
  expect tab.texts(css(".takeover")) == [
    "This list takes over on Mar 15. It cancels 2 other prices or deletions recorded for the prefixes that it lists.",
  ]
  expect tab.texts(css(".shifts li > :first-child small"))
    == ["Mar 15 to Mar 19", "Mar 20 to Mar 23", "Mar 15 to Mar 21", "Mar 22 to Mar 23"]
  expect tab.is_visible("And 2 more. Increases in all: 2.")
}

test "a whole list can't cancel a customer's price cut inside the notice" {
  tab = open_import("Prefix,Rate,Effective\n44,0.01,2027-03-04", lists: dear_b, id: z)
  tab.click("Import")
  paste(tab, "Prefix,Rate\n44,0.02")
  tab.click(whole_list)
  expect tab.is_disabled("Import")
}

test "a whole list's old row gives the price from the takeover, and a later row waits" {
  file = "Prefix,Rate,Effective\n44,0.012,2026-11-01\n447,0.016,2027-03-15"
  tab = open_import(file, lists: dear_b)
  tab.click(whole_list)
  expect tab.texts(css(".takeover")) == ["This list takes over on Mar 1."]
  tab.click("Import")
  for (number, day, cost) in [
    ("4470", "2027-02-28", "$0.2000"),
    ("4470", "2027-03-01", "$0.0150"),
    ("4420", "2027-02-25", "$0.0100"),
    ("4420", "2027-03-01", "$0.0120"),
    ("4471", "2027-03-14", "$0.0150"),
    ("4471", "2027-03-15", "$0.0160"),
  ] {
    expect look_up(tab, day, number: number).prices["A"] == cost
  }
}

test "a customer's whole list waits for the notice, though its row is dated long ago" {
  tab = open_import("Prefix,Rate,Effective\n44,0.03,2026-11-01", lists: dear_b, id: z)
  tab.click(whole_list)
  expect tab.is_disabled("Import") and tab.is_visible("They've already had their notice")
  tab.type("Rows with no date start on", "2027-03-08")
  expect tab.texts(css(".takeover")) == ["This list takes over on Mar 8."]
  tab.click("Import")
  expect look_up(tab, "2027-03-07", number: "4420").prices["Z"] == "$0.0200"
  expect look_up(tab, "2027-03-08", number: "4420").prices["Z"] == "$0.0300"
}
