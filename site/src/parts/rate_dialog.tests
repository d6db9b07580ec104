import test_tabs { css, role }
import ../page_fixtures { Lists, a, cheap_costs, column, open_lists, open_small, previewed_shifts }
import ../rules/fixtures { SpacedPrefix }

with test_tabs

test "a supplier's new rate shows the loss that it would open, and then opens it" {
  tab = open_small("/lists/1")
  tab.click("Change 4477")
  tab.type("Dollars a minute", "0.020001")
  tab.type("Starts on", "2027-04-01")
  expect previewed_shifts(tab) == ["+44 77 From Apr 1 $0.0150 by 4477 → $0.020001 by 4477"]
  expect tab.texts(css(".new-losses li"))
    == ["From Apr 1, Lumen pays $0.0200 for +44 7745678901, which costs $0.020001."]
  tab.click("Save rate")
  tab.click("Losses")
  expect column(tab, "Losses", 7).last() == "$0.000001"
}

test "a rate that's half filled in says what's missing" {
  tab = open_small("/lists/1")
  tab.click("Add rate")
  tab.type("Prefix", "0207")
  tab.click("Save rate")
  expect tab.texts(role(:alert))
    == ["A prefix has 1 to 15 digits, and begins with the country code."]
  tab.type("Prefix", "+1 876")
  tab.type("Dollars a minute", "0.1234567")
  tab.click("Save rate")
  expect tab.texts(role(:alert))
    == ["Give a price such as 0.0125, with at most six decimal places."]
  tab.type("Dollars a minute", "0.19")
  tab.press("enter")
  expect column(tab, "Rates", 1)[..2] == ["+1 876", "+33"]
}

test "a new, dearer prefix for a customer has to wait for the notice" {
  tab = open_small("/lists/3")
  tab.click("Add rate")
  tab.type("Prefix", "447")
  tab.type("Dollars a minute", "0.06")
  tab.press("enter")
  expect tab.is_disabled("Save rate") and tab.is_disabled("Undo")
  tab.click("Move it to Mar 8")
  tab.click("Save rate")
  expect column(tab, "Rates", 5).last() == "$0.0600 from Mar 8"
}

test "an increase that the customer was told of can be recorded, and a cut needs no notice" {
  tab = open_small("/lists/3")
  tab.click("Change 33")
  tab.type("Dollars a minute", "0.029")
  expect not tab.is_disabled("Save rate")
  tab.type("Dollars a minute", "0.05")
  tab.click("They've already had their notice")
  tab.click("Save rate")
  expect column(tab, "Rates", 4)[0] == "$0.0500 since Mar 1"
}

test "typed digits are only joined across a break after the country code" (prefix: SpacedPrefix) {
  tab = open_lists("/lists/{a}", lists: Lists { a: cheap_costs })
  tab.click("Add rate")
  tab.type("Prefix", prefix.text())
  tab.type("Dollars a minute", "0.09")
  tab.click("Save rate")
  if prefix.is_one_prefix() {
    expect column(tab, "Rates", 1)
      .has("+{prefix.code.text} {prefix.digits()[prefix.code.text.size..]}".trim())
  } else {
    expect tab.is_disabled("Undo") and tab.texts(role(:alert))[0].contains("its own row")
  }
}

test "a prefix that's deleted and then added back dearer has to wait for the notice" {
  tab = open_small("/lists/3")
  tab.click("Delete 33")
  tab.click("Delete prefix")
  tab.click("Change 33")
  tab.type("Dollars a minute", "0.03")
  expect not tab.is_disabled("Save rate")
  tab.type("Dollars a minute", "0.5")
  expect tab.is_disabled("Save rate")
  expect previewed_shifts(tab) == ["+33 From today No rate last $0.0300 → $0.5000 by 33"]
  tab.click("Move it to Mar 8")
  tab.click("Save rate")
  expect column(tab, "Rates", 5)[0] == "$0.5000 from Mar 8"
}
