import ./fixtures { SmallEdit, SmallLine, block, day, small_numbers }
import ./prices { Price }

fn uk_at(price: Price, from: Int) -> Edit { :put(Line { prefix: "44", from: day(from), price }) }

test "a name has to be new on its own side, whatever its case" {
  var register = Register()
  id = register.save_supplier(none, " Borealis ")
  expect register.save_supplier(none, "BOREALIS") fails :name_taken
  expect register.save_supplier(none, " ") fails :no_name
  expect register.save_supplier(id, "borealis") == id
  expect register.save_customer(none, "Borealis", Terms {}) != id
}

test "a removed list's id isn't used again, and takes no edits" {
  var register = Register()
  id = register.save_supplier(none, "Borealis")
  register.remove(id)
  expect register.save_supplier(none, "Meridian") != id
  expect register.revise(id, [uk_at(0.01, 0)], day(0), false) fails :gone
}

test "a choice needs a supplier, follows a renaming, and loses one that's removed" {
  var register = Register()
  (first, second) = (register.save_supplier(none, "A"), register.save_supplier(none, "B"))
  id = register.save_customer(none, "Lumen", Terms {})
  expect register.choose_suppliers(id, some([])) fails :no_supplier
  expect register.choose_suppliers(id, some([id])) fails :no_supplier
  expect register.choose_suppliers(second, none) fails :gone

  register.choose_suppliers(id, some([first]))
  _ = register.save_supplier(first, "Aster")
  _ = register.save_supplier(none, "C")
  _ = register.save_customer(id, "Lumen Ltd", Terms {})
  expect names_used(register) == ["Aster"]
  register.remove(first)
  _ = register.save_supplier(none, "Aster")
  expect names_used(register) == []
  register.choose_suppliers(id, none)
  expect names_used(register) == ["B", "C", "Aster"]
}

fn names_used(register: Register) -> List<Text> {
  register.suppliers_of(register.customers[0]).map(it => it.name)
}

test "a customer's price goes up by hand only after its notice, or if it was told" {
  var register = Register()
  id = register.save_customer(none, "Lumen", Terms { notice_days: 7 })
  register.revise(id, [uk_at(0.02, 0)], day(0), false)
  register.revise(id, [uk_at(0.01, 1)], day(0), false)
  expect register.revise(id, [uk_at(0.03, 6)], day(0), false) fails :too_soon(_)
  expect register.deck(id)?.price("44", day(6)) == some(0.01)

  register.revise(id, [uk_at(0.03, 7)], day(0), false)
  register.revise(id, [uk_at(0.04, 2)], day(0), true)
  expect [2, 7].map(on => register.deck(id)?.price("44", day(on))) == [some(0.04), some(0.03)]
}

// The customer has paid its prices since before day 0. Erasing an entry is left out, since that
// says that it was never charged.
test "no run of saves has a customer pay more than it did yesterday, until a notice could end" (
  paid: List<SmallLine>,
  changes: List<SmallEdit>,
) {
  var register = Register()
  id = register.save_customer(none, "Lumen", Terms { notice_days: 4 })
  past = paid.map(small => Edit.put(Line { ..small.line(), from: day(-1) }))
  register.revise(id, past, day(-1), true)
  yesterday = copy register.customers[0].deck

  for change in changes {
    if change is :erase(_) { continue }
    register.revise(id, [change.full()], day(0), false) catch :too_soon(_) { continue }
    for number in small_numbers {
      was = yesterday.price(number, day(-1)) else continue
      for on in 0..4 {
        expect (register.customers[0].deck.price(number, day(on)) else 0) <= was
      }
    }
  }
}

// A block may be dated back over the last price, or take a price cut's own day.
test "no run of blocks lets a customer be charged more than its list said, until a notice could end" (
  listed: List<SmallLine>,
  blocked: List<SmallLine>,
  entered: List<SmallLine>,
  last: SmallEdit,
  forgets: Bool,
) {
  set_time_limit(120s)
  var register = Register()
  id = register.save_customer(none, "Lumen", Terms { notice_days: 3 })
  register.revise(id, listed.map(small => Edit.put(small.line())), day(0), true)
  promised = copy register.customers[0].deck

  for small in blocked {
    register.revise(id, [:put(block(small.line().prefix, small.from))], day(2), false)
  }

  if forgets { register.forget_before(day(2)) }
  changes = entered.map(small => small.line()).filter(line => line.charge() is not none)
  for change in changes.map(line => Edit.put(line)) + [last.full()] {
    register.revise(id, [change], day(2), false) catch :too_soon(_) { continue }
    for number in small_numbers {
      for on in 2..5 {
        was = promised.price(number, day(on)) else continue
        expect (register.customers[0].deck.price(number, day(on)) else 0) <= was
      }
    }
  }
}

test "a block that's dated back holds a range to its last price, until it has a new one" {
  var register = Register()
  id = register.save_customer(none, "Lumen", Terms { notice_days: 7 })
  register.revise(id, [uk_at(0.01, -9), uk_at(0.02, -5)], day(0), true)
  register.revise(id, [:put(block("44", -5)), :put(block("44", -9))], day(0), false)
  expect register.revise(id, [uk_at(0.03, 6)], day(0), false) fails :too_soon(_)
  expect register.revise(id, [uk_at(0.03, 36)], day(30), false) fails :too_soon(_)
  expect json.try_decode<Register>(json.encode(register)) == register

  var other = copy register
  other.revise(id, [uk_at(0.02, 0)], day(0), false)

  register.revise(id, [uk_at(0.03, 7), :put(block("44", 20))], day(0), false)
  register.revise(id, [uk_at(0.03, 30)], day(30), false)
}

test "forgetting the past keeps a blocked range's last price" {
  var register = Register()
  id = register.save_customer(none, "Lumen", Terms { notice_days: 7 })
  blocked = each("44", "4470")
  register.revise(
    id,
    [uk_at(0.02, -9), :put(block(blocked, -5)), uk_at(0.5, if blocked == "44" { 9 } else { -3 })],
    day(0),
    true,
  )
  register.forget_before(day(0))
  line = Line { prefix: "4470", from: day(0), price: some(0.02) }
  expect register.revise(
    id,
    [:put(Line { ..line, price: some(0.03) })],
    day(0),
    false,
  ) fails :too_soon(_)
  register.revise(id, [:put(line)], day(0), false)
}

test "a notice goes to one customer, and is held to that customer's own period" {
  var register = Register()
  supplier = register.save_supplier(none, "Borealis")
  quick = register.save_customer(none, "Lumen", Terms { notice_days: 7 })
  slow = register.save_customer(none, "Harbor", Terms { notice_days: 30 })
  lines = [Line { prefix: "44", from: day(7), price: some(0.03) }]
  expect register.give_notice(supplier, lines, day(0)) fails :gone
  expect register.give_notice(slow, lines, day(0)) fails :too_soon(day(30))

  register.give_notice(quick, lines, day(0))
  expect [supplier, quick, slow].map(id => register.deck(id)?.price("44", day(7)))
    == [none, some(0.03), none]
  expect register.customers.map(it => it.notices.size) == [1, 0]
}

fn priced(prefix: Digits, from: Int, price: Price?) -> Line {
  Line { prefix, from: day(from), price }
}

test "a notice may block a range at once, but changes no price early and no day that's past" {
  var register = Register()
  id = register.save_customer(none, "Lumen", Terms { notice_days: 7 })
  register.revise(id, [uk_at(0.02, -9)], day(0), true)
  for early in [
    priced("44", 6, 0.03), priced("447", 0, 0.01), priced("33", 0, 0.02), priced("44", 3, none),
  ] {
    expect register.give_notice(id, [block("44", 0), early], day(0)) fails :too_soon(day(7))
  }

  expect register.give_notice(id, [priced("447", 0, 0.02)], day(0)) fails :too_soon(day(7))
  expect register.give_notice(id, [block("44", -1)], day(0)) fails :backdated

  lines = [block("44", 0), priced("44", 3, 0.02), priced("44", 7, 0.03), priced("447", 0, 0.02)]
  register.give_notice(id, lines, day(0))
  expect [-1, 0, 3, 7].map(on => register.deck(id)?.price("441", day(on)))
    == [some(0.02), none, some(0.02), some(0.03)]
  expect register.deck(id)?.price("447", day(0)) == some(0.02)
}

test "a notice's block keeps alive a price cut that it covers" {
  var register = Register()
  id = register.save_customer(none, "Lumen", Terms { notice_days: 7 })
  (blocked, cut_on) = (each("44", "4470"), each(0, 3))
  register.revise(id, [uk_at(0.02, -9), uk_at(0.01, cut_on)], day(0), true)
  register.give_notice(id, [block(blocked, 0), block(blocked, 3), priced(blocked, 7, 0.22)], day(0))
  expect register.revise(id, [:put(priced(blocked, 4, 0.02))], day(0), false) fails :too_soon(_)
  register.revise(id, [:put(priced(blocked, 4, 0.01))], day(0), false)
}

test "a register reads back from its saved form" {
  var register = Register()
  id = register.save_supplier(none, "Borealis")
  register.revise(id, [uk_at(0.012345, 0), :delete("44", day(3))], day(0), false)
  expect json.try_decode<Register>(json.encode(register)) == register
}
