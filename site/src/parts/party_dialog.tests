import test_tabs { BrowserTab, open_tab }
import ../page_fixtures { column, open_small }

with test_tabs

fn open_details(tab: BrowserTab) {
  tab.click("More for this list")
  tab.click("Edit customer")
}

fn save_field(tab: BrowserTab, label: Str, text: Str) {
  tab.type(label, text)
  tab.click("Save")
}

test "renaming a customer doesn't shorten a notice period that another tab has just set" {
  (first, second) = (open_small("/lists/3"), open_tab("/lists/3"))
  for tab in [first, second] { open_details(tab) }
  save_field(second, "Notice period, days", "30")
  save_field(first, "Name", "Lumen Ltd")
  first.click("Proposals")
  expect column(first, "Proposed rates", 2)[1] == "Mar 31 in 30 days"
}

table Field | label: Str            | saved: Str | theirs: Str | ours: Str {
  title     | "Name"                | "Lumen"    | "Lumen Ltd" | "Lumen Inc"
  notice    | "Notice period, days" | "7"        | "30"        | "14"
  markup    | "Usual markup, %"     | "10"       | "25"        | "15"
}

test "a form that was open while another tab saved changes only the field that's typed in" {
  (theirs, ours) = (each(Field.all), each(Field.all))
  (first, second) = (open_small("/lists/3"), open_tab("/lists/3"))
  for tab in [first, second] { open_details(tab) }
  save_field(second, theirs.label, theirs.theirs)
  save_field(first, ours.label, ours.ours)

  open_details(second)
  for field in Field.all {
    expected = if field == ours {
      field.ours
    } else if field == theirs {
      field.theirs
    } else {
      field.saved
    }

    expect second.value(field.label) == expected
  }
}
