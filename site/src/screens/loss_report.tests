import test_tabs { css, open_tab }
import ../page_fixtures {
  Lists, a, cheap_costs, column, enter_rate, loss_rows, open_empty, open_lists, open_small,
  open_z_on_a, paste, unrouted_rows, usual_costs, usual_price, z,
}

with test_tabs

test "each loss is listed with its days, its example and its exact prices" {
  tab = open_small("/")
  expect tab.texts(css("tbody td:first-child b"))
    == ["UK Personal", "UK Personal", "UK Mobile", "UK Mobile", "UK Personal", "France"]
  expect column(tab, "Losses", 2) == ["Lumen", "Harbor", "Lumen", "Harbor", "Harbor", "Lumen"]
  expect column(tab, "Losses", 3)
    == ["From today", "Now to Mar 3", "From today", "Now to Mar 3", "From Mar 4", "From Mar 21"]
  expect column(tab, "Losses", 4)[1..3] == ["+44 7045678901", "+44 7345678901"]
  expect column(tab, "Losses", 5)[1..3] == ["$0.0450 by 447", "$0.0200 by 44"]
  expect column(tab, "Losses", 6)[1..3] == ["$0.2000 North, by 4470", "$0.0500 North, by 447"]
  expect column(tab, "Losses", 7)
    == ["$0.1800", "$0.1550", "$0.0300", "$0.0050", "$0.1300", "$0.0100"]
  expect tab.attribute(css("tr:nth-child(2) .calendar span"), "style") == "left: 0%; right: 95%;"
}

test "the figures count each range once, and say when notice is due" {
  tab = open_small("/")
  expect tab.texts(css(".figures dd")) == [
    "4 ranges",
    "1 range",
    "Mar 14, in 13 days",
    "Tell Lumen by then to head off the loss on France.",
  ]
  expect tab.texts(css(".spotlight mark")) == ["+44", "+44 70"]
  expect tab.texts(css(".spotlight b")) == ["$0.0200", "$0.2000", "$0.1800"]
}

test "a first visit shows the sample's losses" {
  tab = open_tab("/")
  expect tab.texts(css(".spotlight h2")) == ["UK Personal Numbers"]
  expect unrouted_rows(tab)
    == ["Australia Satellite +61 145 Atlas Contact Centers From Mar 19 +61 145567890"]
  tab.visit("/lists/6")
  expect tab.is_visible("Routed over just Borealis Carrier, Meridian Transit.")
}

test "an empty register isn't given a clean bill, and one with no losses is" {
  expect open_empty("/").is_visible("There's nothing to compare yet")
  tab = open_small("/lists/3")
  for address in ["/lists/3", "/lists/4"] {
    tab.visit(address)
    paste(tab, "Prefix,Price\n44,1\n4470,1")
    tab.click("This is the whole list, so delete any other prefix")
    tab.click("They've already had their notice")
    tab.click("Import")
  }

  tab.click("Losses")
  expect tab.is_visible("Nothing is sold below cost")
}

fn deadline_after(rows: Str) -> List<Text> {
  tab = open_lists("/lists/{a}", lists: Lists { a: cheap_costs })
  paste(tab, "Prefix,Price,Effective\n{rows}")
  tab.click("Import")
  tab.click("Losses")
  tab.texts(css(".deadline dd"))
}

test "a range that's losing now still gets a deadline for a new loss after this one" {
  expect deadline_after("447,0.05,2027-03-01\n447,0.015,2027-03-03\n447,0.09,2027-03-20")
    == ["Mar 13, in 12 days", "Tell Z by then to head off the loss on United Kingdom."]
}

test "a loss that begins too soon to head off isn't given the deadline of its next price" {
  expect deadline_after("447,0.05,2027-03-03\n447,0.06,2027-03-28")[0] == "No deadline"
}

test "a range is found by searching for it as it's shown" {
  tab = open_small("/")
  tab.type("Search", "+44 70")
  expect column(tab, "Losses", 7) == ["$0.1800", "$0.1550", "$0.1300"]
}

test "a range that no supplier of its customer carries is listed apart from the losses" {
  tab = open_z_on_a()
  enter_rate(tab, a, "447", none, "2027-03-10")
  expect tab.texts(css(".new-unrouted b")) == ["This leaves 1 range sold with no route"]
  expect tab.texts(css(".new-unrouted li"))
    == ["From Mar 10, Z buys +44 7345678901, which none of its suppliers carries."]
  tab.click("Save rate")
  expect unrouted_rows(tab) == ["United Kingdom +44 7 Z From Mar 10 +44 7345678901"]
  expect tab.texts(css(".unrouted-count")) == ["1 range is sold with no route, now or soon."]
  expect loss_rows(tab) == ["Z, +44 70, From today, $0.1800"]
  expect tab.texts(css(".figures dd"))[..2] == ["1 range", "0 ranges"]
  tab.visit("/proposals?customer={z}")
  expect column(tab, "Proposed rates", 1) == ["United Kingdom +44 70"]
}

test "a customer whose only supplier is removed has no route, until that's undone" {
  tab = open_z_on_a()
  tab.visit("/lists/{a}")
  tab.click("More for this list")
  tab.click("Remove supplier")
  tab.click("Z")
  expect tab.is_visible("Its chosen suppliers have been removed, so it has no route.")
  expect loss_rows(tab) == []
  expect unrouted_rows(tab) == ["United Kingdom +44 Z From today +44 2345678901"]
  tab.click("Undo")
  expect loss_rows(tab) == ["Z, +44 70, From today, $0.1800"] and unrouted_rows(tab) == []
  tab.visit("/lists/{z}")
  expect tab.is_visible("Routed over just A.")
}

test "a loss in no known country is listed, and leads to its place in the overlay" {
  tab = open_lists("/", lists: Lists {
    a: usual_costs + ["999,0.05"],
    z: some(usual_price + ["999,0.02"]),
  })

  expect loss_rows(tab) == ["Z, +44 70, From today, $0.1800", "Z, +999, From today, $0.0300"]
  expect column(tab, "Losses", 4)[1] == "+999345678901"
  tab.click(css("a.row-link", text: "Unnamed range"))
  expect tab.value("Country") == "999"
  expect tab.texts(css("option[value='999']")) == ["Other numbers +999 · has losses"]
}
