// A register that's small enough to work out by hand. A page test's clock starts on March 1, 2027.
import json
import test_tabs { BrowserTab, css, open_blank_tab }
import time { Date }
import ./rules/customers { NoticeDays, Terms }
import ./rules/deck { Deck }
import ./rules/register { Register }
import ./rules/sheets

// The lists get the ids 1 to 4, in this order.
const north = """
  44,United Kingdom,0.01,
  447,UK Mobile,0.05,
  4470,UK Personal,0.2,
  4477,UK Cheap Mobile,0.015,
  33,France,0.01,
  33,France,0.04,2027-03-21
  """
const south = """
  44,,0.008,
  447,,0.06,
  4470,,0.3,
  33,,0.045,
  """
const lumen = """
  44,United Kingdom,0.02,
  4420,London,0.015,
  33,France,0.03,
  """
const harbor = """
  447,UK Mobile,0.045,
  447,UK Mobile,0.07,2027-03-04
  """

fn fill(edit built: Register, id: Int, rows: Str) {
  new_year = Date.of(2027, 1, 1) else panic("that's a date")
  sheet = sheets.read("Prefix,Destination,Price,Effective\n{rows}", new_year)
  built.revise(id, sheet.edits(Deck {}, false, new_year), new_year, true)
}

fn small_register() -> Register {
  var built = Register()
  for (name, rows) in [("North", north), ("South", south)] {
    id = built.save_supplier(none, name)
    fill(edit built, id, rows)
  }

  for (name, notice_days, rows) in [("Lumen", 7, lumen), ("Harbor", 30, harbor)] {
    id = built.save_customer(none, name, Terms { notice_days, markup: 10 })
    fill(edit built, id, rows)
  }

  built
}

fn open_with(saved: Register, address: Str) -> BrowserTab {
  tab = open_blank_tab()
  tab.store(:local, "register", json.encode(saved))
  tab.visit(address)
  tab
}

pub fn open_small(address: Str) -> BrowserTab { open_with(small_register(), address) }

// Supplier A has the id 1, and nothing that customer Z buys is sold below cost.
pub fn open_pair(address: Str) -> BrowserTab {
  var built = Register()
  supplier = built.save_supplier(none, "A")
  fill(edit built, supplier, "44,,0.01,2027-02-01\n447,,0.015,2027-02-01")
  customer = built.save_customer(none, "Z", Terms { notice_days: 7, markup: 10 })
  fill(edit built, customer, "44,,0.02,2027-02-01")
  open_with(built, address)
}

// Suppliers A and B have the ids 1 and 2, and customer Z has 3. Z's calls to +44 70 lose $0.18.
// `scheduled` has any more rows for A.
pub fn open_losing(address: Str, scheduled: Str = "") -> BrowserTab {
  var built = Register()
  first = built.save_supplier(none, "A")
  fill(edit built, first, "44,,0.01,2027-02-20\n447,,0.015,2027-02-20\n4470,,0.2,2027-02-20")
  fill(edit built, first, scheduled)
  second = built.save_supplier(none, "B")
  fill(edit built, second, "44,,0.25,2027-02-20")
  customer = built.save_customer(none, "Z", Terms { notice_days: 7, markup: 10 })
  fill(edit built, customer, "44,,0.02,2027-02-20")
  open_with(built, address)
}

// Suppliers A and B have the ids 1 and 2, and customers Y and Z have 3 and 4. Nothing loses, since
// B carries +44 70 for less than A does.
pub fn open_routes(address: Str) -> BrowserTab {
  var built = Register()
  first = built.save_supplier(none, "A")
  fill(edit built, first, "44,,0.01,2027-02-20\n447,,0.015,2027-02-20\n4470,,0.2,2027-02-20")
  second = built.save_supplier(none, "B")
  fill(edit built, second, "44,,0.012,2027-02-20")
  for name in ["Y", "Z"] {
    id = built.save_customer(none, name, Terms { notice_days: 7, markup: 10 })
    fill(edit built, id, "44,,0.02,2027-02-20")
  }

  open_with(built, address)
}

// Supplier A has the id 1, and customers Y and Z have 2 and 3. `dear` has A's rows beside 44 and
// 447. This opens Z's proposal.
pub fn open_proposal(
  dear: Str = "4470,,0.2,2027-02-20",
  notice_days: NoticeDays = 7,
) -> BrowserTab {
  var built = Register()
  supplier = built.save_supplier(none, "A")
  fill(edit built, supplier, "44,,0.01,2027-02-20\n447,,0.015,2027-02-20\n{dear}")
  for (name, terms) in [("Y", Terms {}), ("Z", Terms { notice_days })] {
    id = built.save_customer(none, name, terms)
    fill(edit built, id, "44,,0.02,2027-02-20")
  }

  open_with(built, "/proposals?customer=3")
}

// Supplier A has the id 1, and customer Z has 2. Each row is a prefix and a price since
// February 20.
pub fn open_a_and_z(
  address: Str,
  costs: [Str] = ["44,0.01", "447,0.015", "4470,0.2"],
  prices: [Str] = ["44,0.02"],
) -> BrowserTab {
  var built = Register()
  supplier = built.save_supplier(none, "A")
  fill(edit built, supplier, since_february(costs))
  customer = built.save_customer(none, "Z", Terms { notice_days: 7, markup: 10 })
  fill(edit built, customer, since_february(prices))
  open_with(built, address)
}

fn since_february(rows: [Str]) -> Text {
  rows.map(row => "{row.replace(",", ",,")},2027-02-20").join("\n")
}

// Every customer is like Z, but the one at `deepest` pays just $0.01. This opens Losses.
pub fn open_customers(names: [Text], deepest: Int) -> BrowserTab {
  var built = Register()
  supplier = built.save_supplier(none, "A")
  fill(edit built, supplier, since_february(["44,0.01", "447,0.015", "4470,0.2"]))
  for at, name in names {
    id = built.save_customer(none, name, Terms { notice_days: 7, markup: 10 })
    fill(edit built, id, since_february([if at == deepest { "44,0.01" } else { "44,0.02" }]))
  }

  open_with(built, "/")
}

// Schedules the first customer's proposal.
pub fn schedule_proposal(tab: BrowserTab, blocks_meanwhile: Bool) {
  tab.click("Proposals")
  if blocks_meanwhile { tab.click("Block them until then") }
  tab.click("Schedule and give notice")
}

// Picks these suppliers for Z, and leaves the form open.
pub fn pick_suppliers(tab: BrowserTab, names: [Str]) {
  tab.visit("/lists/4")
  tab.click("Choose suppliers")
  tab.click("Just the ones that I choose")
  for name in names {
    tab.type("Chosen suppliers", name)
    tab.click(css("[role=option]", text: name))
  }
}

// The same register, but Z uses just A, and so loses $0.18 on +44 70.
pub fn open_z_on_a() -> BrowserTab {
  tab = open_routes("/")
  pick_suppliers(tab, ["A"])
  tab.click("Save suppliers")
  tab
}

// Fills in Add rate for a list, and leaves it open. With no price, it's a block.
pub fn enter_rate(tab: BrowserTab, list: Int, prefix: Str, price: Str?, from: Str) {
  tab.visit("/lists/{list}")
  tab.click("Add rate")
  tab.type("Prefix", prefix)
  match price {
    some(amount) => tab.type("Dollars a minute", amount)
    none => tab.click("Block this prefix")
  }

  tab.type("Starts on", from)
}

pub fn save_rate(tab: BrowserTab, list: Int, prefix: Str, price: Str?, from: Str) {
  enter_rate(tab, list, prefix, price, from)
  tab.click("Save rate")
  expect tab.count(css("dialog")) == 0
}

// Opens Losses, and returns each loss's customer, range, days and amount.
pub fn loss_rows(tab: BrowserTab) -> List<Text> {
  tab.click("Losses")
  ranges = tab.texts(css("table[aria-label='Losses'] tbody td:first-child small"))
  (customers, days, amounts) =
    (column(tab, "Losses", 2), column(tab, "Losses", 3), column(tab, "Losses", 7))
  List.filled_by(ranges.size, at => "{customers[at]}, {ranges[at]}, {days[at]}, {amounts[at]}")
}

// Opens Losses, and returns the cells of each range that's sold with no route.
pub fn unrouted_rows(tab: BrowserTab) -> List<Text> {
  tab.click("Losses")
  tab.texts(css("table[aria-label='Sold with no route'] tbody tr"))
}

// Returns what Look up says of +44 7012345678 in each list.
pub fn trace_on(tab: BrowserTab, day: Str) -> List<Text> {
  tab.visit("/lookup?number=447012345678&day={day}")
  tab.texts(css(".trace li")).map(row => row.replace(" +44 7012345678", ":"))
}

pub fn open_empty(address: Str) -> BrowserTab { open_with(Register(), address) }

// Returns the cells of one column, counted from 1, in the table that has this label.
pub fn column(tab: BrowserTab, table: Str, number: Int) -> List<Text> {
  tab.texts(css("table[aria-label='{table}'] tbody td:nth-child({number})"))
}
