import test_tabs { css, role }
import ../page_fixtures { Lists, open_empty, open_lists, open_small }

with test_tabs

test "a number is priced by its longest prefix in each list" {
  tab = open_small("/lookup")
  tab.type("Dialed number", "+44 7700 900123")
  expect tab.texts(css("h2")) == ["UK Cheap Mobile"]
  expect tab.texts(css(".trace mark")) == ["+44", "+44 7", "+44 77", "+44 7"]
  expect tab.texts(css(".trace .price")) == ["$0.0200", "$0.0450", "$0.0150", "$0.0600"]
  expect tab.texts(css(".trace .verdict")) == ["earns $0.0050", "earns $0.0300", "cheapest", ""]
  expect tab.texts(css(".trace small"))[2] == "by 4477, and not 447 at $0.0500"
  tab.click("See it in the overlay")
  expect tab.texts(css(".column[aria-pressed=true] .digits")) == ["4477"]
}

test "a rate changes on its first day, and not the day before" {
  tab = open_small("/lookup?number=33612345678")
  for (day, verdict) in [
    ("2027-03-20", "earns $0.0200"), ("2027-03-21", "loses $0.0100"), ("2026-12-31", "not sold"),
  ] {
    tab.type("On", day)
    tab.press("enter")
    expect tab.texts(css(".trace .verdict"))[0] == verdict
  }
}

test "what isn't an international number gets a hint, and no price" {
  tab = open_small("/lookup")
  tab.click("Try one that loses money")
  expect tab.texts(css(".trace .verdict"))[0] == "loses $0.1800"
  tab.type("Dialed number", "020 7946 0000")
  expect tab.count(role(:alert)) == 1 and tab.count(css(".trace")) == 0
  expect open_empty("/lookup?number=44").texts(css("h2")) == ["United Kingdom"]
}

test "a zero in brackets after the country code isn't dialed" {
  tab = open_lists("/lookup", lists: Lists { b: some(["44,0.25"]) })
  tab.type("Dialed number", each("+44 (0) 70 1234 5678", "0044(0)7012345678"))
  expect tab.texts(css(".trace .digits"))[0] == "+44 7012345678"
  expect tab.texts(css(".trace small"))[1].starts_with("by 4470,")
  expect tab.texts(css(".trace .verdict"))[0] == "loses $0.1800"
  tab.type("Dialed number", "+39 06 1234 5678")
  expect tab.texts(css(".trace .digits"))[0] == "+39 0612345678"
}
