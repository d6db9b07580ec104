import test_tabs { css, role }
import ../page_fixtures { column, open_small }

with test_tabs

test "a scheduled price can be called off" {
  tab = open_small("/lists/1")
  tab.click("History of 33")
  expect tab.texts(css("fieldset label")) == ["$0.0100 from Jan 1", "$0.0400 from Mar 21"]
  tab.click("Erase entry")
  expect tab.texts(role(:alert)) == ["Choose the entry to erase."]
  tab.click("$0.0400 from Mar 21")
  tab.click("Erase entry")
  expect column(tab, "Rates", 5)[0] == "–"
}

test "a prefix goes with its only entry" {
  tab = open_small("/lists/1")
  tab.click("History of 4470")
  tab.click("$0.2000 from Jan 1")
  tab.click("Erase entry")
  expect column(tab, "Rates", 1) == ["+33", "+44", "+44 7", "+44 77"]
}
