import test_tabs { css, role }
import ../page_fixtures { open_empty, open_small }

with test_tabs

test "each list says what's in force, what's changing and what loses" {
  expect open_small("/lists").texts(css(".list-card")) == [
    "North 5 prefixes in force 1 changing",
    "South 4 prefixes in force",
    "Lumen 3 prefixes in force · 7-day notice 3 losing ranges",
    "Harbor 1 prefix in force · 30-day notice 1 changing 2 losing ranges",
  ]
}

test "a new customer needs a name of its own and a notice period, and is kept" {
  tab = open_small("/lists")
  tab.click("Add customer")
  tab.click("Save")
  expect tab.texts(role(:alert)) == ["Give it a name."]
  tab.type("Name", "lumen")
  tab.click("Save")
  expect tab.texts(role(:alert)) == ["There's already one with that name."]
  tab.type("Name", "Atlas")
  tab.type("Notice period, days", "")
  tab.click("Save")
  expect tab.texts(role(:alert)) == ["Give the notice period and the markup, as whole numbers."]
  tab.type("Notice period, days", "14")
  tab.click("Save")
  tab.reload()
  expect tab.texts(css("hgroup"))
    == ["Atlas Customer · 14-day notice of increases · 10% usual markup"]
}

test "a form that's given up saves nothing, and starts afresh" {
  tab = open_empty("/lists")
  tab.click("Add supplier")
  tab.type("Name", "Half")
  tab.press("escape")
  tab.click("Add supplier")
  expect tab.value("Name") == "" and tab.is_disabled("Undo")
}
