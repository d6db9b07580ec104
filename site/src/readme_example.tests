// The worked example in README.md, step by step.
import test_tabs { css, open_tab }
import ./page_fixtures { choose, column, loss_rows, paste, proposed_lines }

test "from an empty register, two pasted lists show a loss, and a proposal ends it" with test_tabs {
  tab = open_tab("/")
  choose(tab, "Start empty…")

  tab.click("Add supplier")
  tab.type("Name", "Alpha")
  tab.click("Save")
  costs = """
    Prefix,Destination,Price
    44,United Kingdom,0.01
    447,UK Mobile,0.015
    4470,UK Personal,0.20
    """
  paste(tab, costs)
  tab.click("Import")

  tab.click("Rate lists")
  tab.click("Add customer")
  tab.type("Name", "Zenith")
  tab.click("Save")
  paste(tab, "Prefix,Destination,Price\n44,United Kingdom,0.02")
  tab.click("Import")

  expect loss_rows(tab, with_prices: true)
    == ["Zenith, +44 70, From today, $0.0200 by 44, $0.2000 Alpha, by 4470, $0.1800"]
  expect tab.texts(css("a.row-link")) == ["UK Personal"]
  expect column(tab, "Losses", 4) == ["+44 7045678901"]

  tab.click("Propose new rates")
  expect proposed_lines(tab) == ["+44 70, Mar 8 in 7 days, $0.2200"]
  tab.click("Schedule and give notice")
  tab.click("Copy letter")
  expect tab.copied()?.lines().last() == "2027-03-08  +44 70        $0.2200    UK Personal"
  expect loss_rows(tab) == ["Zenith, +44 70, Now to Mar 7, $0.1800"]
}
