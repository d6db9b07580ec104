import ./fixtures { SmallEdit, SmallLine, block, day, priced, small_numbers }

test "a name has to be new on its own side, whatever its case" {
  var register = Register()
  id = register.save_supplier(none, " Borealis ")
  expect register.save_supplier(none, "BOREALIS") fails :name_taken
  expect register.save_supplier(none, " ") fails :no_name
  expect register.save_supplier(id, "borealis") == id
  expect register.save_customer(none, "Borealis", Terms {}) != id
}

test "a removed list's id isn't used again, and takes no edits" {
  var register = Register()
  id = register.save_supplier(none, "Borealis")
  register.remove(id)
  expect register.save_supplier(none, "Meridian") != id
  expect register.revise(id, [:put(priced("44", 0, 0.01))], day(0), false) fails :gone
}

test "a choice needs a supplier, follows a renaming, and loses one that's removed" {
  var register = Register()
  (first, second) = (register.save_supplier(none, "A"), register.save_supplier(none, "B"))
  id = register.save_customer(none, "Lumen", Terms {})
  expect register.choose_suppliers(id, some([])) fails :no_supplier
  expect register.choose_suppliers(id, some([id])) fails :no_supplier
  expect register.choose_suppliers(second, none) fails :gone

  register.choose_suppliers(id, some([first]))
  _ = register.save_supplier(first, "Aster")
  _ = register.save_supplier(none, "C")
  _ = register.save_customer(id, "Lumen Ltd", Terms {})
  expect names_used(register) == ["Aster"]
  register.remove(first)
  _ = register.save_supplier(none, "Aster")
  expect names_used(register) == []
  register.choose_suppliers(id, none)
  expect names_used(register) == ["B", "C", "Aster"]
}

fn names_used(register: Register) -> List<Text> {
  register.suppliers_of(register.customers[0]).map(it => it.name)
}

test "a customer's price goes up by hand only after its notice, or if it was told" {
  var register = Register()
  id = register.save_customer(none, "Lumen", Terms { notice_days: 7 })
  register.revise(id, [:put(priced("44", 0, 0.02))], day(0), false)
  register.revise(id, [:put(priced("44", 1, 0.01))], day(0), false)
  expect register.revise(id, [:put(priced("44", 6, 0.03))], day(0), false) fails :too_soon(_)
  expect register.deck(id)?.price("44", day(6)) == some(0.01)

  register.revise(id, [:put(priced("44", 7, 0.03))], day(0), false)
  register.revise(id, [:put(priced("44", 2, 0.04))], day(0), true)
  expect [2, 7].map(on => register.deck(id)?.price("44", day(on))) == [some(0.04), some(0.03)]
}

// The customer has paid its prices since before day 0. Erasing an entry is left out, since that
// says that it was never charged.
test "no run of saves has a customer pay more than it did yesterday, until a notice could end" (
  paid: List<SmallLine>,
  changes: List<SmallEdit>,
) {
  var register = Register()
  id = register.save_customer(none, "Lumen", Terms { notice_days: 4 })
  past = paid.map(small => Edit.put(Line { ..small.line(), from: day(-1) }))
  register.revise(id, past, day(-1), true)
  yesterday = copy register.customers[0].deck

  for change in changes {
    if change is :erase(_) { continue }
    register.revise(id, [change.full()], day(0), false) catch :too_soon(_) { continue }
    for number in small_numbers {
      was = yesterday.price(number, day(-1)) else continue
      for on in 0..4 {
        expect (register.customers[0].deck.price(number, day(on)) else 0) <= was
      }
    }
  }
}

test "a notice goes to one customer, and is held to that customer's own period" {
  var register = Register()
  supplier = register.save_supplier(none, "Borealis")
  quick = register.save_customer(none, "Lumen", Terms { notice_days: 7 })
  slow = register.save_customer(none, "Harbor", Terms { notice_days: 30 })
  lines = [priced("44", 7, 0.03)]
  expect register.give_notice(supplier, lines, day(0)) fails :gone
  expect register.give_notice(slow, lines, day(0)) fails :too_soon(day(30))

  register.give_notice(quick, lines, day(0))
  expect [supplier, quick, slow].map(id => register.deck(id)?.price("44", day(7)))
    == [none, some(0.03), none]
  expect register.customers.map(it => it.notices.size) == [1, 0]
}

test "a notice may block a range at once, but changes no price early and no day that's past" {
  var register = Register()
  id = register.save_customer(none, "Lumen", Terms { notice_days: 7 })
  register.revise(id, [:put(priced("44", -9, 0.02))], day(0), true)
  for early in [
    priced("44", 6, 0.03), priced("447", 0, 0.01), priced("33", 0, 0.02), priced("44", 3, none),
  ] {
    expect register.give_notice(id, [block("44", 0), early], day(0)) fails :too_soon(day(7))
  }

  expect register.give_notice(id, [priced("447", 0, 0.02)], day(0)) fails :too_soon(day(7))
  expect register.give_notice(id, [block("44", -1)], day(0)) fails :backdated

  lines = [block("44", 0), priced("44", 3, 0.02), priced("44", 7, 0.03), priced("447", 0, 0.02)]
  register.give_notice(id, lines, day(0))
  expect [-1, 0, 3, 7].map(on => register.deck(id)?.price("441", day(on)))
    == [some(0.02), none, some(0.02), some(0.03)]
  expect register.deck(id)?.price("447", day(0)) == some(0.02)
}

test "a register reads back from its saved form" {
  var register = Register()
  id = register.save_supplier(none, "Borealis")
  register.revise(id, [:put(priced("44", 0, 0.012345)), :delete("44", day(3))], day(0), false)
  expect json.try_decode<Register>(json.encode(register)) == register
}
