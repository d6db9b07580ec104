// Today's date, and a page that's left open past midnight. A test's clock starts just after 09:00.
import test_tabs { BrowserTab, css, open_blank_tab, wait }
import ./page_fixtures {
  Lists, Wipe, choose, column, open_lists, open_small, proposed_lines, usual_costs, usual_price,
  wipe_out, z,
}

with test_tabs

const proposed = "Proposed rates"

test "the notice is counted from the device's own date" {
  expect column(open_small("/proposals"), proposed, 2)[1] == "Mar 8 in 7 days"

  // It's still February 28 there.
  tab = open_blank_tab()
  tab.set_time_zone("Pacific/Honolulu")
  tab.visit("/proposals")
  expect column(tab, proposed, 2)[1] == "Mar 7 in 7 days"
}

test "a page that's left open overnight moves on to the new day" {
  tab = open_small("/")
  wait(16h)
  expect tab.texts(css(".figures dd"))[2] == "Mar 14, in 12 days"
}

test "a proposal that's left open overnight starts a day later" {
  tab = open_small("/proposals")
  wait(16h)
  expect column(tab, proposed, 2)[1] == "Mar 9 in 7 days"
}

test "a notice that was undone can't be redone on a later day" {
  tab = open_small("/proposals")
  tab.click("Schedule and give notice")
  tab.click("Undo")
  expect not tab.is_disabled("Redo")
  wait(16h)
  expect tab.is_disabled("Redo")
}

test "starting over doesn't promise an Undo that's gone by morning" {
  tab = open_small("/lists")
  choose(tab, "Start empty…")
  warning = tab.texts(css("dialog"))[0]
  tab.click("Replace")
  wait(16h)
  expect tab.is_disabled("Undo") and warning.contains("until midnight")
}

test "midnight ends Undo, as the page warned when something was wiped out" {
  tab = open_small("/lists")
  said = wipe_out(tab, each(Wipe.all))
  wait(16h)
  expect tab.is_disabled("Undo") and said.contains("midnight")
}

// The page reads the date once a minute, so this loads it again half a minute off the hour.
fn off_the_minute(tab: BrowserTab) -> BrowserTab {
  wait(30s)
  tab.reload()
  tab
}

// From then, this is ten seconds past midnight, and the page hasn't yet read the new date.
const until_just_after_midnight = 15h - 20s

test "a press just after midnight doesn't schedule yesterday's dates" {
  tab = off_the_minute(open_small("/proposals"))
  wait(until_just_after_midnight)
  expect column(tab, proposed, 2)[1] == "Mar 8 in 7 days"
  tab.click("Schedule and give notice")
  expect tab.is_visible("An increase can't start before 2027-03-09, when the notice ends.")
  expect column(tab, proposed, 2)[1] == "Mar 9 in 7 days" and tab.is_disabled("Undo")
}

test "a press just after midnight doesn't block yesterday's calls" {
  lists = Lists { a: usual_costs + ["4470,0.015,2027-03-05"], y: some(usual_price) }
  tab = off_the_minute(open_lists("/proposals?customer={z}", lists: lists))
  tab.click("Block them until then")
  wait(until_just_after_midnight)
  tab.click("Schedule and give notice")
  expect tab.is_visible(
    "The date has changed, and a block can't start before today. Check the proposal again."
  )
  expect proposed_lines(tab)[0] == "+44 70, Mar 2 today, Blocked" and tab.is_disabled("Undo")
}

test "a press of Redo just after midnight doesn't bring back yesterday's notice" {
  tab = off_the_minute(open_small("/proposals"))
  tab.click("Schedule and give notice")
  tab.click("Undo")

  // The page hasn't read the date since midnight, so it still offers Redo.
  wait(until_just_after_midnight)
  tab.click("Redo")
  expect tab.count(css(".notice")) == 0 and column(tab, proposed, 2)[1] == "Mar 9 in 7 days"
}

test "a press of Undo just after midnight doesn't take back yesterday's notice" {
  tab = off_the_minute(open_small("/proposals"))
  tab.click("Schedule and give notice")

  // The page hasn't read the date since midnight, so it still offers Undo.
  wait(until_just_after_midnight)
  tab.click("Undo")
  expect tab.texts(css(".notice summary")) == ["Mar 1: 4 lines"] and tab.is_disabled("Undo")
}
