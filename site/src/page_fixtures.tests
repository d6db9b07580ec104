// What the page's tests share: registers that are small enough to work out by hand, and the steps
// and readings that several files need. A page test's clock starts on March 1, 2027.
import json
import test_tabs { BrowserTab, css, open_blank_tab, role }
import time { Date }
import ./rules/customers { NoticeDays, Terms }
import ./rules/deck { Deck }
import ./rules/register { Register }
import ./rules/sheets

// `open_small` has these lists, with the ids 1 to 4. A row with no date starts on January 1.
const north = """
  44,United Kingdom,0.01,
  447,UK Mobile,0.05,
  4470,UK Personal,0.2,
  4477,UK Cheap Mobile,0.015,
  33,France,0.01,
  33,France,0.04,2027-03-21
  """
const south = """
  44,,0.008,
  447,,0.06,
  4470,,0.3,
  33,,0.045,
  """
const lumen = """
  44,United Kingdom,0.02,
  4420,London,0.015,
  33,France,0.03,
  """
const harbor = """
  447,UK Mobile,0.045,
  447,UK Mobile,0.07,2027-03-04
  """

fn fill(edit built: Register, id: Int, file: Str, default_from: Str) {
  from = Date.parse(default_from) else panic("that's a date")
  sheet = sheets.read(file, from)
  expect sheet.problems == []
  built.revise(id, sheet.edits(Deck {}, false, from), from, true)
}

fn small_register() -> Register {
  var built = Register()
  for name in ["North", "South"] { _ = built.save_supplier(none, name) }
  for (name, notice_days) in [("Lumen", 7), ("Harbor", 30)] {
    _ = built.save_customer(none, name, Terms { notice_days, markup: 10 })
  }

  for at, rows in [north, south, lumen, harbor] {
    fill(edit built, at + 1, "Prefix,Destination,Price,Effective\n{rows}", "2027-01-01")
  }

  built
}

fn open_with(saved: Register, address: Str) -> BrowserTab {
  tab = open_blank_tab()
  tab.store(:local, "register", json.encode(saved))
  tab.visit(address)
  tab
}

pub fn open_small(address: Str) -> BrowserTab { open_with(small_register(), address) }

pub fn open_empty(address: Str) -> BrowserTab { open_with(Register(), address) }

// In `open_lists`, suppliers A and B and customers Y and Z have these ids, whichever are there.
pub const a = 1
pub const b = 2
pub const y = 3
pub const z = 4

// Each row is a prefix and a price, and starts on February 20 unless it also has a date.
pub type Rows = List<Text>

// Calls to +44 70 lose $0.18 at the usual price and costs, and nothing loses at the cheap ones.
pub const usual_price: Rows = ["44,0.02"]
pub const cheap_costs: Rows = ["44,0.01", "447,0.015"]
pub const usual_costs: Rows = cheap_costs + ["4470,0.2"]

// A list that's `none` is left out. Each customer has a 10% markup, and all but Z 7 days' notice.
pub data Lists {
  a: Rows = usual_costs,
  b: Rows? = none,
  y: Rows? = none,
  z: Rows? = some(usual_price),
  z_notice_days: NoticeDays = 7,
  more_customers: List<(Text, Rows)> = [],
}

// Nothing loses, since B carries +44 70 for less than A does.
pub const two_routes = Lists { b: some(["44,0.012"]), y: some(usual_price) }

pub fn open_lists(address: Str, lists: Lists = Lists {}) -> BrowserTab {
  var built = Register()
  for name in ["A", "B"] { _ = built.save_supplier(none, name) }
  _ = built.save_customer(none, "Y", Terms {})
  _ = built.save_customer(none, "Z", Terms { notice_days: lists.z_notice_days })

  var all = [(a, some(lists.a)), (b, lists.b), (y, lists.y), (z, lists.z)].list()
  for (name, rows) in lists.more_customers {
    all.push((built.save_customer(none, name, Terms {}), some(rows)))
  }

  for (id, wanted) in all {
    match wanted {
      some(rows) => fill(edit built, id, "Prefix,Price,Effective\n{rows.join("\n")}", "2027-02-20")
      none => built.remove(id)
    }
  }

  open_with(built, address)
}

// Picks an item from the menu at the top right.
pub fn choose(tab: BrowserTab, item: Str) {
  tab.click("Backups and starting over")
  tab.click(item)
}

pub fn forget_the_past(tab: BrowserTab) {
  choose(tab, "Forget past prices…")
  tab.click("Forget them")
}

// Restores a backup, and returns what the page showed before the file was chosen.
pub fn restore(tab: BrowserTab, backup: Str) -> ignorable Text {
  choose(tab, "Restore a backup…")
  said = tab.screen()
  tab.add_file("backup.json", "application/json", backup.bytes)
  tab.type(css("input[type=file]"), "backup.json")
  said
}

pub fn add_supplier(tab: BrowserTab, name: Str) {
  tab.click("Rate lists")
  tab.click("Add supplier")
  tab.type("Name", name)
  tab.click("Save")
}

pub type Wipe = start_empty | load_sample | restore_backup | remove_list

// From Rate lists, does away with the supplier North, and returns what the page said about it.
pub fn wipe_out(tab: BrowserTab, wipe: Wipe) -> Text {
  var said = ""
  match wipe {
    :remove_list => {
      tab.click("North")
      tab.click("More for this list")
      tab.click("Remove supplier")
      said = tab.screen()
    }
    :restore_backup => said = restore(tab, json.encode(Register()))
    :start_empty | :load_sample => {
      choose(tab, if wipe == :start_empty { "Start empty…" } else { "Load the sample…" })
      said = tab.screen()
      tab.click("Replace")
    }
  }

  expect tab.is_visible("Add supplier") and not list_names(tab).has("North")
  said
}

pub const storage_is_full =
  "This browser couldn't save your last change, perhaps because its storage is full."

// The tab couldn't store the supplier East, but there's room again.
pub fn open_unsaved() -> BrowserTab {
  tab = open_lists("/")
  tab.set_storage_full(true)
  add_supplier(tab, "East")
  expect tab.has_text(role(:alert), storage_is_full)
  tab.set_storage_full(false)
  tab
}

// Pastes a file into the import of the list that's showing, and leaves the form open.
pub fn paste(tab: BrowserTab, file: Str) {
  tab.click("Import rates")
  tab.type(css("textarea"), file)
}

// Schedules the first customer's proposal.
pub fn schedule_proposal(tab: BrowserTab, blocks_meanwhile: Bool) {
  tab.click("Proposals")
  if blocks_meanwhile { tab.click("Block them until then") }
  tab.click("Schedule and give notice")
}

// Picks these suppliers for Z, and leaves the form open.
pub fn pick_suppliers(tab: BrowserTab, names: [Str]) {
  tab.visit("/lists/{z}")
  tab.click("Choose suppliers")
  tab.click("Just the ones that I choose")
  for name in names {
    tab.type("Chosen suppliers", name)
    tab.click(css("[role=option]", text: name))
  }
}

// Opens `two_routes`, but Z uses just A, and so loses $0.18 on +44 70.
pub fn open_z_on_a() -> BrowserTab {
  tab = open_lists("/", lists: two_routes)
  pick_suppliers(tab, ["A"])
  tab.click("Save suppliers")
  tab
}

// Fills in Add rate for a list, and leaves it open. With no price, it's a block.
pub fn enter_rate(tab: BrowserTab, list: Int, prefix: Str, price: Str?, from: Str) {
  tab.visit("/lists/{list}")
  tab.click("Add rate")
  tab.type("Prefix", prefix)
  match price {
    some(amount) => tab.type("Dollars a minute", amount)
    none => tab.click("Block this prefix")
  }

  tab.type("Starts on", from)
}

// Fills in a rate for Z from a day of 2027, and leaves the form open.
pub fn is_refused(tab: BrowserTab, prefix: Str, price: Str, from: Str) -> Bool {
  enter_rate(tab, z, prefix, price, "2027-{from}")
  tab.is_disabled("Save rate")
}

pub fn save_rate(tab: BrowserTab, list: Int, prefix: Str, price: Str?, from: Str) {
  enter_rate(tab, list, prefix, price, from)
  tab.click("Save rate")
  expect tab.count(css("dialog")) == 0
}

// Returns the lists' names, if Rate lists is showing.
pub fn list_names(tab: BrowserTab) -> List<Text> { tab.texts(css(".list-card b")) }

// Opens Losses, and returns each loss's customer, range, days and amount. Its selling price and its
// cost come before the amount if they're asked for.
pub fn loss_rows(tab: BrowserTab, with_prices: Bool = false) -> List<Text> {
  tab.click("Losses")
  ranges = tab.texts(css("table[aria-label='Losses'] tbody td:first-child small"))
  rest: List<Int> = if with_prices { [3, 5, 6, 7] } else { [3, 7] }
  columns = [column(tab, "Losses", 2), ranges] + rest.map(number => column(tab, "Losses", number))
  List.filled_by(ranges.size, at => columns.map(cells => cells[at]).join(", "))
}

// Opens Losses, and returns the cells of each range that's sold with no route.
pub fn unrouted_rows(tab: BrowserTab) -> List<Text> {
  tab.click("Losses")
  tab.texts(css("table[aria-label='Sold with no route'] tbody tr"))
}

// Returns each proposed line's prefix, day and price.
pub fn proposed_lines(tab: BrowserTab) -> List<Text> {
  ranges = tab.texts(css("table[aria-label='Proposed rates'] tbody td:first-child small"))
  (days, prices) = (column(tab, "Proposed rates", 2), column(tab, "Proposed rates", 6))
  List.filled_by(ranges.size, at => "{ranges[at]}, {days[at]}, {prices[at]}")
}

// What Look up says of a number: each row without the number itself, and each list's price by name.
pub data Trace { rows: List<Text>, prices: Map<Text, Text> }

pub fn look_up(tab: BrowserTab, day: Str, number: Str = "447012345678") -> Trace {
  tab.visit("/lookup?number={number}&day={day}")
  var prices = Map<Text, Text>()
  shown = tab.texts(css(".trace .price"))
  for at, name in tab.texts(css(".trace .who b")) { prices[name] = shown[at] }
  rows = tab.texts(css(".trace li")).map(row => row.replace(" +44 {number[2..]}", ":"))
  Trace { rows, prices }
}

// Returns the cells of one column, counted from 1, in the table that has this label.
pub fn column(tab: BrowserTab, table: Str, number: Int) -> List<Text> {
  tab.texts(css("table[aria-label='{table}'] tbody td:nth-child({number})"))
}

// Returns the changes of rate that a form's preview lists.
pub fn previewed_shifts(tab: BrowserTab) -> List<Text> { tab.texts(css(".shifts li")) }
