import test_tabs { BrowserTab, css }
import ../page_fixtures { open_empty, open_small }

with test_tabs

fn lane(tab: BrowserTab, name: Str) -> List<Text> {
  tab.texts(css(".lane[aria-label='{name}'] .block"))
}

fn selected(tab: BrowserTab) -> List<Text> { tab.texts(css(".column[aria-pressed=true] .digits")) }

test "each list's lane shows how it divides the country" {
  tab = open_small("/overlay")
  expect selected(tab) == ["4470"]
  expect tab.texts(css(".column .prefix"))
    == ["44 the rest", "4420", "447 the rest", "4470", "4477"]
  expect tab.texts(css(".column .margin"))
    == ["+0.0120", "+0.0070", "−0.0300", "−0.1800", "+0.0050"]
  expect lane(tab, "Lumen") == ["44 0.0200", "4420 0.0150", "44 0.0200"]
  expect lane(tab, "South") == ["44 0.0080", "447 0.0600", "4470 0.3000", "447 0.0600"]
  expect tab.attribute(css(".lane[aria-label=Lumen] .block:nth-child(3)"), "style")
    == "grid-column: 3 / span 3;"
  expect tab.count(css(".lane[aria-label=South] .route")) == 2
  expect tab.count(css(".lane[aria-label=North] .route.losing")) == 2
}

test "a bar is drawn from its own prices" {
  tab = open_small("/overlay")

  // The scale runs from $0.001 to $1, so $0.02 is 43% of the way up and $0.20 is 77%.
  expect tab.texts(css(".axis span")) == ["$0.001", "$0.01", "$0.1", "$1"]
  expect tab.attribute(css("[aria-pressed=true] .cost"), "style") == "height: 77%;"
  expect tab.attribute(css("[aria-pressed=true] .sell"), "style") == "bottom: 43%;"
  expect tab.attribute(css("[aria-pressed=true] .gap"), "style") == "bottom: 43%; height: 34%;"
}

test "a coming loss opens on its first day, and isn't there today" {
  tab = open_small("/")
  tab.click(css("a.row-link", text: "France"))
  expect tab.value("On") == "2027-03-21"
  expect tab.texts(css(".column .margin")) == ["−0.0100"]
  tab.click("Today")
  expect tab.texts(css(".column .margin")) == ["+0.0200"]
  tab.click("Mar 21")
  tab.reload()
  expect tab.texts(css(".column.losing .margin")) == ["−0.0100"]
}

test "another customer or country can be chosen" {
  tab = open_small("/overlay")
  tab.type("Customer", "Harbor")
  expect tab.texts(css(".column .margin")) == ["not sold", "−0.0050", "−0.1550", "+0.0300"]
  tab.type("Country", "France +33")
  expect selected(tab) == ["33"] and lane(tab, "Harbor").is_empty()
  tab.type("Country", "United Kingdom +44 · has losses")
  expect selected(tab) == ["447"]
}

test "an address that names nothing known still draws" {
  expect open_small("/overlay?customer=77&range=999").texts(css(".column .margin")) == ["not sold"]
  expect open_empty("/overlay").count(css(".empty")) == 1
}

test "the chosen range is traced through every list, and through the days to come" {
  tab = open_small("/overlay?customer=4")
  tab.click("+44 7 UK Mobile: loses $0.0050")
  expect tab.texts(css(".trace .price")) == ["$0.0450", "$0.0500", "$0.0600"]
  expect tab.texts(css(".outlook li")) == [
    "Now to Mar 3 loses $0.0050 Sells at $0.0450. North charges $0.0500.",
    "From Mar 4 earns $0.0200 Sells at $0.0700. North charges $0.0500.",
  ]
}

test "a country with many ranges is shown a page at a time" {
  tab = open_small("/lists/2")
  tab.click("Import rates")
  rows = List.filled_by(10, digit => "448{digit},0.01")
  tab.type(css("textarea"), "Prefix,Price\n{rows.join("\n")}")
  tab.click("Import")
  tab.click("Overlay")
  expect tab.is_visible("Ranges 1 to 13 of 15")
  tab.click("Next page")
  expect tab.texts(css(".column .prefix")) == ["4488", "4489"] and selected(tab) == ["4488"]
}

test "the carrier of each range is marked under its own column" {
  tab = open_small("/overlay")
  expect tab.attribute(css(".lane[aria-label=South] .route[data-range='4420']"), "style")
    == "grid-column: 2;"
  expect tab.attribute(css(".lane[aria-label=North] .route[data-range='4477']"), "style")
    == "grid-column: 5;"
}

test "the days on offer are those of this customer's and this country's changes" {
  expect open_small("/overlay?customer=4&range=44").texts(css(".segmented button"))
    == ["Today", "Mar 4"]
  expect open_small("/overlay?customer=3&range=33").texts(css(".segmented button"))
    == ["Today", "Mar 21"]
}
