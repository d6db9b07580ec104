import ./fixtures { SmallEdit, SmallLine, day, small_numbers }

fn uk_at(price: Price, from: Int) -> Edit { :put(Line { prefix: "44", from: day(from), price }) }

test "a name has to be new on its own side, whatever its case" {
  var register = Register()
  id = register.save_supplier(none, " Borealis ")
  expect register.save_supplier(none, "BOREALIS") fails :name_taken
  expect register.save_supplier(none, " ") fails :no_name
  expect register.save_supplier(id, "borealis") == id
  expect register.save_customer(none, "Borealis", Terms {}) != id
}

test "a removed list's id isn't used again, and takes no edits" {
  var register = Register()
  id = register.save_supplier(none, "Borealis")
  register.remove(id)
  expect register.save_supplier(none, "Meridian") != id
  expect register.revise(id, [uk_at(0.01, 0)], day(0), false) fails :gone
}

test "a customer's price goes up by hand only after its notice, or if it was told" {
  var register = Register()
  id = register.save_customer(none, "Lumen", Terms { notice_days: 7 })
  register.revise(id, [uk_at(0.02, 0)], day(0), false)
  register.revise(id, [uk_at(0.01, 1)], day(0), false)
  expect register.revise(id, [uk_at(0.03, 6)], day(0), false) fails :too_soon(_)
  expect register.deck(id)?.price("44", day(6)) == some(0.01)

  register.revise(id, [uk_at(0.03, 7)], day(0), false)
  register.revise(id, [uk_at(0.04, 2)], day(0), true)
  expect [2, 7].map(on => register.deck(id)?.price("44", day(on))) == [some(0.04), some(0.03)]
}

// The customer has paid its prices since before day 0. Erasing an entry is left out, since that
// says that it was never charged.
test "no run of saves has a customer pay more than it did yesterday, until a notice could end" (
  paid: List<SmallLine>,
  changes: List<SmallEdit>,
) {
  var register = Register()
  id = register.save_customer(none, "Lumen", Terms { notice_days: 4 })
  past = paid.map(small => Edit.put(Line { ..small.line(), from: day(-1) }))
  register.revise(id, past, day(-1), true)
  yesterday = copy register.customers[0].deck

  for change in changes {
    if change is :erase(_) { continue }
    register.revise(id, [change.full()], day(0), false) catch :too_soon(_) { continue }
    for number in small_numbers {
      was = yesterday.price(number, day(-1)) else continue
      for on in 0..4 {
        expect (register.customers[0].deck.price(number, day(on)) else 0) <= was
      }
    }
  }
}

test "a notice goes to one customer, and is held to that customer's own period" {
  var register = Register()
  supplier = register.save_supplier(none, "Borealis")
  quick = register.save_customer(none, "Lumen", Terms { notice_days: 7 })
  slow = register.save_customer(none, "Harbor", Terms { notice_days: 30 })
  lines = [Line { prefix: "44", from: day(7), price: some(0.03) }]
  expect register.give_notice(supplier, lines, day(0)) fails :gone
  expect register.give_notice(slow, lines, day(0)) fails :too_soon(day(30))

  register.give_notice(quick, lines, day(0))
  expect [supplier, quick, slow].map(id => register.deck(id)?.price("44", day(7)))
    == [none, some(0.03), none]
  expect register.customers.map(it => it.notices.size) == [1, 0]
}

test "a register reads back from its saved form" {
  var register = Register()
  id = register.save_supplier(none, "Borealis")
  register.revise(id, [uk_at(0.012345, 0), :delete("44", day(3))], day(0), false)
  expect json.try_decode<Register>(json.encode(register)) == register
}
