import test_tabs { BrowserTab, css, role }
import ../page_fixtures { a, column, open_lists, open_small, paste }

with test_tabs

const rows_field = "Paste rows, or drop a CSV file here"

test "a supplier's whole new list replaces the old one from its day" {
  tab = open_small("/lists/2")
  tab.click("Import rates")
  tab.add_file("south.csv", "text/csv", "Code;Rate\n44;0.009\n33;0.02\n".bytes)
  tab.drop_files(css(".drop-zone"), ["south.csv"])
  tab.type("Rows with no date start on", "2027-03-10")
  tab.click("This is the whole list, so delete any other prefix")
  expect tab.is_visible("2 rows read")
  tab.click("Import")
  expect column(tab, "Rates", 5)
    == ["$0.0200 from Mar 10", "$0.0090 from Mar 10", "Deleted from Mar 10", "Deleted from Mar 10"]
  tab.click("Undo")
  expect column(tab, "Rates", 5) == ["–", "–", "–", "–"]
}

test "a price that's only listed again isn't shown as changing" {
  tab = open_small("/lists/2")
  tab.click("Import rates")
  tab.type(
    rows_field,
    "Prefix,Price,Date\n33,0.045,2027-03-10\n44,0.008,2027-03-10\n44,0.007,2027-03-17",
  )
  tab.click("Import")
  expect column(tab, "Rates", 3)[..2] == ["In force", "Changing"]
  expect column(tab, "Rates", 5)[..2] == ["–", "$0.0070 from Mar 17"]
}

test "one bad row stops the whole import, and an empty list can't wipe a deck" {
  tab = open_small("/lists/2")
  tab.click("Import rates")
  tab.click("This is the whole list, so delete any other prefix")
  tab.type(rows_field, "Prefix,Price")
  tab.click("Import")
  expect tab.texts(role(:alert)) == ["Choose a file, or paste some rows under their headings."]
  tab.type(rows_field, "Prefix,Price\n44,0.009\n49,cheap")
  expect tab.texts(css(".problems li")) == ["Row 3: “cheap” isn't a price such as 0.0125."]
  tab.click("Import")
  expect tab.texts(role(:alert)) == ["Nothing is imported until every row can be read."]
  expect tab.is_disabled("Undo")
}

test "an imported increase for a customer waits for the notice too" {
  tab = open_small("/lists/3")
  tab.click("Import rates")
  tab.type(rows_field, "Prefix,Price\n33,0.05")
  expect tab.is_disabled("Import")
  tab.click("Move it to Mar 8")
  tab.click("Import")
  expect column(tab, "Rates", 5)[0] == "$0.0500 from Mar 8"
}

test "a list downloads with every dated entry" {
  tab = open_small("/lists/4")
  tab.click("More for this list")
  tab.click("Download as CSV")
  expect tab.downloads()[0].text().lines()[1..]
    == ["447,UK Mobile,0.0450,2027-01-01", "447,UK Mobile,0.0700,2027-03-04"]
}

test "a long list of changes is summed up" {
  tab = open_small("/lists/2")
  tab.click("Import rates")
  tab.type(rows_field, "Prefix,Price\n33,0.5\n44,0.001\n447,0.001\n4470,0.001\n49,0.01\n53,0.01")
  expect tab.count(css(".shifts li")) == 4 and tab.is_visible("And 2 more. Increases in all: 1.")
}

test "an increase that the file itself dates today isn't offered a move" {
  tab = open_small("/lists/3")
  tab.click("Import rates")
  tab.type(rows_field, "Prefix,Price,Effective\n33,0.05,2027-03-01")
  expect tab.is_disabled("Import") and not tab.is_visible("Move it to Mar 8")
}

const row_dates: List<Text> = ["", "2027-03-01", "2027-03-02"]

test "a move is offered just when it would put all of an import after the notice" {
  (first, second) = (each(row_dates), each(row_dates))
  tab = open_small("/lists/3")
  tab.click("Import rates")
  tab.type(rows_field, "Prefix,Price,Effective\n33,0.05,{first}\n44,0.05,{second}")
  expect tab.is_visible("Move it to Mar 8") == (first.is_empty() and second.is_empty())
  if tab.is_visible("Move it to Mar 8") {
    tab.click("Move it to Mar 8")
    tab.click("Import")
    expect column(tab, "Rates", 5)[..2] == ["$0.0500 from Mar 8", "$0.0500 from Mar 8"]
  }
}

// Opens A's import with a row for each of 4471 to 4477.
fn paste_seven(price: Str) -> BrowserTab {
  tab = open_lists("/lists/{a}")
  rows = List.filled_by(7, at => "{4471 + at},{price}")
  paste(tab, "Prefix,Price\n{rows.join("\n")}")
  tab
}

test "five bad rows are named, and the rest are counted" {
  named = List.filled_by(5, at => "Row {at + 2}: “free” isn't a price such as 0.0125.")
  expect paste_seven("free").texts(css(".problems li")) == named + ["And 2 more."]
}

test "a preview lists four new losses, and a deletion names six narrower prefixes" {
  tab = paste_seven("0.05")
  expect tab.texts(css(".new-losses > b")) == ["This opens or deepens 7 losses"]
  expect tab.texts(css(".new-losses .digits"))
    == ["+44 7145678901", "+44 7245678901", "+44 7345678901", "+44 7445678901"]
  expect tab.is_visible("The Losses screen will list the rest.")
  tab.click("Import")
  tab.click("Delete 447")
  expect tab.is_visible(
    "Narrower prefixes keep their own rates: 4470, 4471, 4472, 4473, 4474, 4475 and 2 more."
  )
}
