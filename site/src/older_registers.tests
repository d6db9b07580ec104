// Registers and backups that earlier releases wrote, kept here as fixed text.
import test_tabs
import ./page_fixtures {
  is_refused, open_empty, open_lists, open_z_on_a, previewed_shifts, restore, save_rate, y, z,
}

with test_tabs

// This is how the page wrote a register before it had choices and blocks.
const before_choices = [
  `{"suppliers":[{"id":1,"name":"A","deck":{"listings":{`,
  `"44":{"destination":"","history":{"changes":[{"from":"2027-02-20","price":0.010000}]}},`,
  `"447":{"destination":"","history":{"changes":[{"from":"2027-02-20","price":0.015000}]}},`,
  `"4470":{"destination":"","history":{"changes":[{"from":"2027-02-20","price":0.200000}]}}}}},`,
  `{"id":2,"name":"B","deck":{"listings":{`,
  `"44":{"destination":"","history":{"changes":[{"from":"2027-02-20","price":0.012000}]}}}}}],`,
  `"customers":[`,
  `{"id":3,"name":"Y","terms":{"notice_days":7,"markup":10},"notices":[],"deck":{"listings":{`,
  `"44":{"destination":"","history":{"changes":[{"from":"2027-02-20","price":0.020000}]}}}}},`,
  `{"id":4,"name":"Z","terms":{"notice_days":7,"markup":10},"notices":[],"deck":{"listings":{`,
  `"44":{"destination":"","history":{"changes":[{"from":"2027-02-20","price":0.020000}]}}}}}],`,
  `"next_id":5}`,
].join("")

test "an older backup or saved register opens with every customer on all suppliers" {
  tab = open_z_on_a()
  if each(true, false) {
    restore(tab, before_choices)
  } else {
    tab.store(:local, "register", before_choices)
    tab.reload()
  }

  tab.click("Losses")
  expect tab.is_visible("Nothing is sold below cost")
  for id in [y, z] {
    tab.visit("/lists/{id}")
    expect tab.is_visible("Routed over all suppliers.")
  }
}

// An earlier release wrote this after cutting 44 from $0.06 to $0.02 and blocking it, both from
// today. 4470 had been blocked before that, and 4420 was blocked afterwards.
const covered_by_prefix = [
  `{"suppliers":[],"customers":[{"id":4,"name":"Z",`,
  `"terms":{"notice_days":7,"markup":10},"deck":{"listings":{`,
  `"44":{"destination":"","history":{"changes":[{"from":"2027-02-20","price":0.060000},`,
  `{"from":"2027-03-01","is_blocked":true}]}},`,
  `"4470":{"destination":"","history":{"changes":[{"from":"2027-02-20","price":0.250000},`,
  `{"from":"2027-02-25","is_blocked":true}]}},`,
  `"4420":{"destination":"","history":{"changes":[{"from":"2027-03-01","is_blocked":true}]}}}},`,
  `"notices":[],"covered":[{"prefix":"44","since":"2027-03-01","price":0.020000}]}],"next_id":5}`,
].join("")

test "an older register's covered price is kept for just the ranges that had it, in no more room" {
  tab = open_lists("/")
  if each(true, false) {
    tab.store(:local, "register", covered_by_prefix)
    tab.reload()
  } else {
    restore(tab, covered_by_prefix)
  }

  save_rate(tab, z, "4470", "0.25", "2027-03-02")
  expect tab.stored_keys(:local) == ["register"]
  for prefix in ["44", "4420"] {
    expect is_refused(tab, prefix, "0.03", "03-02")
      and previewed_shifts(tab)[0].contains("last $0.0200")
  }

  // What's covered from then on isn't worked out afresh at the next reload.
  save_rate(tab, z, "4420", "0.01", "2027-03-01")
  save_rate(tab, z, "4420", none, "2027-03-01")
  expect is_refused(tab, "4420", "0.02", "03-02")
}

// This is the backup of January 2027's page, once Z's 4470 was priced at $0.015 and then blocked,
// both from today.
const covered_by_range = [
  `{"suppliers":[{"id":1,"name":"A","deck":{"listings":{`,
  `"44":{"destination":"","history":{"changes":[{"from":"2027-02-20","price":0.010000}]}},`,
  `"447":{"destination":"","history":{"changes":[{"from":"2027-02-20","price":0.015000}]}},`,
  `"4470":{"destination":"","history":{"changes":[{"from":"2027-02-20","price":0.200000}]}}}}}],`,
  `"customers":[{"id":4,"name":"Z","terms":{"notice_days":7,"markup":10},"deck":{"listings":{`,
  `"44":{"destination":"","history":{"changes":[{"from":"2027-02-20","price":0.020000}]}},`,
  `"4470":{"destination":"","history":{"changes":[{"from":"2027-03-01","is_blocked":true}]}}}},`,
  `"notices":[],`,
  `"covered_prices":{"by_prefix":{"4470":{"changes":[{"from":"2027-03-01","price":0.015000}]}}},`,
  `"covered":[],"is_upgraded":false}],"next_id":5}`,
].join("")

test "a backup's covered price still holds its range, and is stored in just the same text" {
  tab = open_empty("/")
  restore(tab, covered_by_range)
  expect tab.stored(:local, "register") == covered_by_range
  expect is_refused(tab, "4470", "0.02", "03-02")
  expect previewed_shifts(tab)
    == ["+44 70 From Mar 2 Blocked by 4470 last $0.0150 → $0.0200 by 4470"]
  save_rate(tab, z, "4470", "0.015", "2027-03-02")
  expect tab.stored_keys(:local) == ["register"]
}
