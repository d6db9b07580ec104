// The price that a blocked range is held to, followed from the block to the preview and the save.
import test_tabs { css, wait }
import ./page_fixtures {
  Lists, enter_rate, forget_the_past, is_refused, open_lists, previewed_shifts, save_rate,
  schedule_proposal, two_routes, usual_price, z,
}

with test_tabs

test "a range keeps its last price when its own block gives way to a broader one" {
  set_time_limit(120s)
  tab = open_lists("/", lists: Lists { a: ["44,0.01"], z: some(["44,0.3"]) })
  save_rate(tab, z, "4470", "0.02", "2027-03-01")
  save_rate(tab, z, "4470", none, "2027-03-01")
  save_rate(tab, z, "44", none, "2027-03-01")
  if each(true, false) {
    tab.click("History of 4470")
    tab.click("Blocked from Mar 1")
    tab.click("Erase entry")
  } else {
    tab.click("Delete 4470")
    tab.click("Delete prefix")
  }

  expect is_refused(tab, "44", "0.3", "03-02")
  expect tab.has_text(css(".notice-check"), "This raises the price of +44 70")
  expect previewed_shifts(tab) == [
    "+44 From Mar 2 Blocked by 44 last $0.3000 → $0.3000 by 44",
    "+44 70 From Mar 2 Blocked by 44 last $0.0200 → $0.3000 by 44",
  ]
  tab.click("They've already had their notice")
  expect not tab.is_disabled("Save rate")
  expect not is_refused(tab, "44", "0.3", "03-08")
  save_rate(tab, z, "44", "0.02", "2027-03-02")
}

test "an increase that had begun is the last price, though the block took its day" {
  set_time_limit(120s)
  tab = open_lists("/")
  schedule_proposal(tab, false)
  wait(24h * 7)
  save_rate(tab, z, "4470", none, "2027-03-08")
  wait(24h)
  expect is_refused(tab, "4470", "0.23", "03-15") and not is_refused(tab, "4470", "0.23", "03-16")
  expect not is_refused(tab, "4470", "0.22", "03-09")
  expect previewed_shifts(tab)
    == ["+44 70 From today Blocked by 4470 last $0.2200 → $0.2200 by 4470"]
  save_rate(tab, z, "4470", "0.22", "2027-03-09")
}

test "an increase that hadn't begun isn't the last price" {
  tab = open_lists("/")
  schedule_proposal(tab, true)
  save_rate(tab, z, "4470", none, "2027-03-08")
  expect is_refused(tab, "4470", "0.22", "03-03")
  save_rate(tab, z, "4470", "0.02", "2027-03-03")
}

test "a broader prefix's cut doesn't count for a range that never had it" {
  tab = open_lists("/", lists: Lists { a: ["44,0.05"], z: some(["44,0.06", "4470,0.25"]) })
  save_rate(tab, z, "4470", none, "2027-02-25")
  save_rate(tab, z, "44", "0.02", "2027-03-01")
  schedule_proposal(tab, true)
  expect is_refused(tab, "4470", "0.26", "03-07") and not is_refused(tab, "4470", "0.26", "03-08")
  save_rate(tab, z, "4470", "0.25", "2027-03-02")
}

test "a cut that a block covers counts for its own range, and not for a narrower one" {
  tab = open_lists("/", lists: Lists {
    a: ["44,0.01", "447,0.05"],
    z: some(["44,0.02", "4478,0.09"]),
  })

  save_rate(tab, z, "44", "0.018", "2027-03-04")
  save_rate(tab, z, "4478", none, "2027-02-27")
  schedule_proposal(tab, true)
  expect is_refused(tab, "4478", "0.1", "03-05") and not is_refused(tab, "4478", "0.09", "03-05")
  expect is_refused(tab, "447", "0.02", "03-05")
  expect previewed_shifts(tab)
    == ["+44 7 Mar 5 to Mar 7 Blocked by 447 last $0.0180 → $0.0200 by 447"]
  save_rate(tab, z, "447", "0.018", "2027-03-05")
  save_rate(tab, z, "4478", "0.09", "2027-03-05")
}

test "forgetting the past doesn't bring back a price that was replaced" {
  set_time_limit(120s)
  tab = open_lists("/", lists: Lists { z: some([]) })
  save_rate(tab, z, "4470", "0.02", "2027-03-01")
  schedule_proposal(tab, true)
  wait(24h * 9)
  tab.visit("/lists/{z}")
  tab.click("Delete 4470")
  tab.click("Delete prefix")
  forget_the_past(tab)
  save_rate(tab, z, "4470", "0.22", "2027-03-10")
}

test "a customer's range can't be reopened dearer inside the notice, whatever the block's day" {
  tab = open_lists("/", lists: two_routes)
  save_rate(tab, z, each("44", "4470"), none, each("2027-01-01", "2027-02-20", "2027-03-01"))
  enter_rate(tab, z, "4470", "0.22", "2027-03-07")
  expect tab.is_disabled("Save rate")
  tab.click("Move it to Mar 8")
  expect not tab.is_disabled("Save rate")
  save_rate(tab, z, "4470", "0.02", "2027-03-03")
}

test "a proposal's block keeps a price cut alive, as one by hand does" {
  tab = open_lists("/", lists: Lists { y: some(usual_price) })
  save_rate(tab, z, "44", "0.018", "2027-03-03")
  tab.visit("/proposals?customer={z}")
  tab.click("Block them until then")
  tab.click("Schedule and give notice")
  enter_rate(tab, z, "4470", "0.02", "2027-03-04")
  expect tab.is_disabled("Save rate")
  save_rate(tab, z, "4470", "0.018", "2027-03-04")
}
