import test_tabs { BoundingBox, css, role }
import ../page_fixtures {
  Lists, column, open_empty, open_lists, open_small, proposed_lines, schedule_proposal, usual_price,
  z,
}

with test_tabs

const proposed = "Proposed rates"

test "a proposal raises each losing range after the notice, and holds the cheap one inside" {
  tab = open_small("/proposals")
  expect column(tab, proposed, 1)
    == ["France +33", "UK Mobile +44 7", "UK Personal +44 70", "UK Cheap Mobile +44 77"]
  expect column(tab, proposed, 2)
    == ["Mar 21 in 20 days", "Mar 8 in 7 days", "Mar 8 in 7 days", "Mar 8 in 7 days"]
  expect column(tab, proposed, 4) == ["$0.0300", "$0.0200", "$0.0200", "$0.0200"]
  expect column(tab, proposed, 5) == ["$0.0400", "$0.0500", "$0.2000", "$0.0150"]
  expect column(tab, proposed, 6) == ["$0.0440", "$0.0550", "$0.2200", "$0.0200"]
  expect tab.is_visible("2 ranges lose money meanwhile")
}

test "each customer has its own notice period, and its own choices" {
  tab = open_small("/proposals")
  tab.type("Markup on cost, %", "50")
  expect column(tab, proposed, 6) == ["$0.0600", "$0.0750", "$0.3000", "$0.0200"]
  tab.click("Harbor")
  expect column(tab, proposed, 2) == ["Mar 31 in 30 days"]
  expect column(tab, proposed, 6) == ["$0.2200"]
}

test "once notice is given, the losses end with it, and there's a letter to send" {
  tab = open_small("/proposals")
  tab.click("Schedule and give notice")
  expect tab.is_disabled("Schedule and give notice")
  tab.click("Copy letter")
  expect tab.copied()?.contains("\n2027-03-08  +44 70        $0.2200    UK Personal\n") == true
  tab.click("Download CSV")
  expect tab.downloads()[0].text().contains("447,UK Mobile,0.0550,2027-03-08")

  tab.visit("/")
  expect column(tab, "Losses", 3)
    == ["Now to Mar 7", "Now to Mar 3", "Now to Mar 7", "Now to Mar 3", "From Mar 4"]
}

test "a start inside the notice period is moved to its end, and a later one is kept" {
  tab = open_small("/proposals")
  tab.type("Start no sooner than", "2027-03-07")
  expect column(tab, proposed, 2)[1] == "Mar 8 in 7 days" and tab.count(role(:alert)) == 1
  tab.type("Start no sooner than", "2027-04-01")
  expect column(tab, proposed, 2).all(text => text == "Apr 1 in 31 days")
}

test "a range can be left out, and put back" {
  tab = open_small("/proposals")
  tab.click("Leave out 447")
  expect column(tab, proposed, 1) == ["France +33", "UK Personal +44 70"]
  tab.click("Put back 447")
  expect column(tab, proposed, 1).size == 4
}

test "notice can't be given without a markup, or without a customer" {
  tab = open_small("/proposals")
  tab.type("Markup on cost, %", "-5")
  expect tab.is_disabled("Schedule and give notice")
  expect open_empty("/proposals").is_visible("There are no customers to propose rates for.")
}

test "a loss that begins on the day of the increase isn't counted in the wait" {
  tab = open_small("/proposals")
  tab.type("Start no sooner than", "2027-03-21")
  expect tab.is_visible("2 ranges lose money meanwhile")
  tab.type("Start no sooner than", "2027-03-22")
  expect tab.is_visible("3 ranges lose money meanwhile")
}

test "what's saved is the proposal that was shown, with the analyst's choices" {
  tab = open_small("/proposals")
  tab.type("Markup on cost, %", "33")
  tab.type("Start no sooner than", "2027-03-10")
  tab.click("Leave out 33")
  expect column(tab, proposed, 6) == ["$0.0665", "$0.2660", "$0.0200"]
  tab.click("Schedule and give notice")

  tab.visit("/lists/3")
  tab.reload()
  tab.click("More for this list")
  tab.click("Download as CSV")
  expect tab.downloads()[0].text().lines()[1..] == [
    "33,France,0.0300,2027-01-01",
    "44,United Kingdom,0.0200,2027-01-01",
    "4420,London,0.0150,2027-01-01",
    "447,UK Mobile,0.0665,2027-03-10",
    "4470,UK Personal,0.2660,2027-03-10",
    "4477,UK Cheap Mobile,0.0200,2027-03-10",
  ]
}

test "a letter follows a renaming, but neither a longer notice nor an erasure" {
  tab = open_lists("/")
  schedule_proposal(tab, false)
  tab.visit("/lists/{z}")
  tab.click("More for this list")
  tab.click("Edit customer")
  tab.type("Name", "Zed")
  tab.type("Notice period, days", "30")
  tab.click("Save")
  expect column(tab, "Rates", 5) == ["–", "$0.2200 from Mar 8"]

  tab.click("History of 4470")
  tab.click("$0.2200 from Mar 8")
  tab.click("Erase entry")
  tab.click("Proposals")
  tab.click("Copy letter")
  expect tab.copied()?.lines().first() == "Rate notice for Zed, March 1, 2027"
  expect tab.copied()?.lines().last() == "2027-03-08  +44 70        $0.2200    United Kingdom"
  expect proposed_lines(tab) == ["+44 70, Mar 31 in 30 days, $0.2200"]
}

// The last of these customers pays least, so it has the deepest loss.
fn named(names: [Text]) -> Lists {
  var lists = Lists { z: none, more_customers: names.map(name => (name, usual_price)) }
  lists.more_customers[names.size - 1].1 = ["44,0.01"]
  lists
}

fn is_inside(box: BoundingBox, width: Int, height: Int) -> Bool {
  box.x >= 0
    and box.x + box.width <= F64(width)
    and box.y >= 0
    and box.y + box.height <= F64(height)
}

test "the twelfth customer's proposal names it, and leads on to the others" {
  set_time_limit(120s)
  width = each(1300, 375)
  tab = open_lists("/", lists: named(List.filled_by(12, at => "Customer number {at + 1}")))
  tab.resize(width, 740)
  tab.click("Propose new rates")
  expect tab.texts(css("[role=tab][aria-selected=true]")) == ["Customer number 12"]
  expect tab.bounding_boxes(role(:tab)).all(box => is_inside(box, width, 740))
  for name in ["Customer number 1", "Customer number 11"] {
    tab.click(name)
    expect tab.texts(css("[role=tabpanel] > h2")) == [name]
  }
}

test "however many customers there are, and whatever their names, a proposal shows whose it is" {
  set_time_limit(120s)
  (count, stem) = each(
    (2, "W".repeat(60)),
    (50, "Customer number"),
    (50, "A name that is a good deal wider than a phone is, for customer"),
  )
  names = List.filled_by(count, at => "{stem} {at + 1}")
  tab = open_lists("/", lists: named(names))
  tab.click("Propose new rates")
  for (width, height) in [(1300, 800), (800, 600), (375, 667)] {
    tab.resize(width, height)
    expect not tab.overflows_horizontally(css("html, [role=tablist]"))
    heading = css("[role=tabpanel] > h2", text: names[count - 1])
    expect is_inside(tab.bounding_box(heading), width, height)
    expect tab.count(role(:tab)) == count
  }
}
