import json
import ./customers { Terms }
import ./deck { Deck, Line }
import ./digits { Digits }
import ./edits { Edit }
import ./fixtures { SmallEdit, SmallLine, block, day, priced, small_numbers }
import ./impact { assess }
import ./prices { Price }
import ./register { Register }

const notice_days = 3
const last_day = 9

// The model knows nothing of prefixes. For each number and day, it has any price that a block took
// away and that still counts.
data Model { taken: Map<(Digits, Int), Price> = Map() }

fn Model.last_price(self, deck: Deck, number: Digits, on: Int) -> Price? {
  for earlier in reverse -1..=on {
    if deck.price(number, day(earlier)) is some(price) { return price }
    if @taken.get((number, earlier)) is some(price) { return price }
  }

  none
}

fn Model.follow(edit self, before: Deck, after: Deck, today: Int) {
  for number in small_numbers {
    for on in -1..=last_day {
      if after.price(number, day(on)) is not none {
        _ = @taken.swap_remove((number, on))
      } else if after.blocks(number, day(on)) and on < today + notice_days {
        if before.price(number, day(on)) is some(price)
            and (on <= today or before.price(number, day(on - 1)) != price) {
          @taken[(number, on)] = price
        }
      }

      // A price that hasn't begun only counts as a cut.
      if on > today
          and @taken.get((number, on)) is some(price)
          and @last_price(after, number, on - 1) is some(was)
          and price >= was {
        _ = @taken.swap_remove((number, on))
      }
    }
  }
}

fn Model.is_increase(self, before: Deck, after: Deck, today: Int) -> Bool {
  any number in small_numbers {
    any on in -1..today + notice_days {
      after.price(number, day(on)) is some(now)
        and @last_price(before, number, on) is some(was)
        and now > was
    }
  }
}

// A block may be dated back, and a price or a deletion is dated from today on.
type Step =
  | put(SmallLine, was_told: Bool)
  | block(SmallLine)
  | block_by_notice(SmallLine)
  | erase_block(SmallLine)
  | delete(SmallLine, was_told: Bool)
  | wait

type Steps = List<Step> where it.size <= 16

fn edit_for(step: Step, deck: Deck, today: Int) -> Edit? {
  match step {
    :put(small, _) => :put(Line { ..small.line(), from: day(max(small.from, today)) })
    :block(small) => :put(block(small.line().prefix, small.from))
    :block_by_notice(small) => :put(block(small.line().prefix, max(small.from, today)))
    :delete(small, _) => :delete(small.line().prefix, day(max(small.from, today)))
    :erase_block(small) => {
      prefix = small.line().prefix
      entry = try deck.listings.get(prefix)?.history.changes.last_where(it => it.charge == :blocked)
      :erase(prefix, entry.from)
    }
    :wait => none
  }
}

// Such an edit says that the record of the past was wrong, which the model doesn't follow.
fn corrects_the_past(before: Deck, after: Deck, today: Int) -> Bool {
  any number in small_numbers {
    any on in -1..today {
      after.price(number, day(on)) != before.price(number, day(on))
        and not after.blocks(number, day(on))
    }
  }
}

// Returns the last price that the preview gives for just this number.
fn previewed(register: Register, number: Digits, on: Int) -> Price? {
  assess(register, 1, [:put(priced(number, on, 1))], day(on)).shifts[0].last_price
}

test "after any run of saves, each number is judged by its own last price, and the preview gives it" (
  paid: List<SmallLine>,
  steps: Steps,
) {
  set_time_limit(120s)
  var register = Register(), model = Model {}, today = 1
  id = register.save_customer(none, "Lumen", Terms { notice_days })
  past = paid.map(small => Edit.put(Line { ..small.line(), from: day(-1) }))
  register.revise(id, past, day(-1), true)

  for step in steps {
    if step is :wait and today < 5 { today += 1 }
    before = copy register.customers[0].deck
    change = edit_for(step, before, today) else continue
    after = edits.applied(before, [change])
    if corrects_the_past(before, after, today) { continue }
    was_told = step is :put(_, true) | :delete(_, true)
    is_increase = model.is_increase(before, after, today)
    expect (assess(register, id, [change], day(today)).early is not none) == is_increase

    if is_increase and not was_told {
      expect register.revise(id, [change], day(today), false) fails :too_soon(_)
      continue
    }

    if step is :block_by_notice(_) and change is :put(line) {
      register.give_notice(id, [line], day(today))
    } else {
      register.revise(id, [change], day(today), was_told)
    }

    model.follow(before, after, today)
  }

  deck = copy register.customers[0].deck
  var forgetful = copy register
  forgetful.forget_before(day(today))
  for number in small_numbers {
    for on in today..=last_day {
      last = model.last_price(deck, number, on)
      expect previewed(register, number, on) == last

      // Once the past is forgotten, a range that's deleted may have no last price.
      remembered = previewed(forgetful, number, on)
      expect remembered == last or (remembered is none and deck.charge(number, day(today)) is none)
    }
  }
}

// Saves each edit in turn on day 0, for a customer that was told of them all.
fn after_saving(changes: [Edit]) -> Register {
  var register = Register()
  id = register.save_customer(none, "Lumen", Terms { notice_days: 7 })
  for change in changes { register.revise(id, [change], day(0), true) }
  register
}

test "a block that's dated back over a change of price can be erased again" {
  var register = after_saving([
    :put(priced("44", -9, 0.02)), :put(priced("44", -5, each(0.01, 0.03))), :put(block("4470", -7)),
  ])
  register.revise(1, [:erase("4470", day(-7))], day(0), false)
  expect register.customers[0].covered_prices == Covered {}
}

test "a price that's erased can lower a blocked range's last price, but not raise it" {
  (mistake, last) = each((Price(0.3), Price(0.02)), (Price(0.01), Price(0.01)))
  register = after_saving([
    :put(priced("44", -9, 0.02)),
    :put(block("44", -5)),
    :put(priced("44", 0, mistake)),
    :erase("44", day(0)),
  ])
  expect previewed(register, "4470", 1) == last
}

test "a covered cut gives way to a lower price before it" {
  register = after_saving([
    :put(priced("44", -9, 0.03)), :put(priced("44", 4, 0.02)), :put(block("44", 4)),
    :put(priced("44", 2, 0.01)),
  ])
  expect previewed(register, "4470", 5) == some(0.01)
}

test "forgetting a deleted range's past doesn't give it the last price of one that's kept" {
  var register = after_saving([
    :put(priced("44", -9, 0.02)),
    :put(priced("4470", -9, 0.22)),
    :put(block("4420", -5)),
    :delete("44", day(-3)),
    :delete("4470", day(-3)),
  ])
  register.forget_before(day(0))
  expect previewed(register, "44701", 0) == some(0.22)
}

// A block may be dated back over the last price, or take a price cut's own day.
test "no run of blocks lets a customer be charged more than its list said, until a notice could end" (
  listed: List<SmallLine>,
  blocked: List<SmallLine>,
  entered: List<SmallLine>,
  last: SmallEdit,
  forgets: Bool,
) {
  set_time_limit(120s)
  var register = Register()
  id = register.save_customer(none, "Lumen", Terms { notice_days: 3 })
  register.revise(id, listed.map(small => Edit.put(small.line())), day(0), true)
  promised = copy register.customers[0].deck

  for small in blocked {
    register.revise(id, [:put(block(small.line().prefix, small.from))], day(2), false)
  }

  if forgets { register.forget_before(day(2)) }
  changes = entered.map(small => small.line()).filter(line => line.charge is not none)
  for change in changes.map(line => Edit.put(line)) + [last.full()] {
    register.revise(id, [change], day(2), false) catch :too_soon(_) { continue }
    for number in small_numbers {
      for on in 2..5 {
        was = promised.price(number, day(on)) else continue
        expect (register.customers[0].deck.price(number, day(on)) else 0) <= was
      }
    }
  }
}

test "a block that's dated back holds a range to its last price, until it has a new one" {
  var register = Register()
  id = register.save_customer(none, "Lumen", Terms { notice_days: 7 })
  register.revise(id, [:put(priced("44", -9, 0.01)), :put(priced("44", -5, 0.02))], day(0), true)
  register.revise(id, [:put(block("44", -5)), :put(block("44", -9))], day(0), false)
  expect register.revise(id, [:put(priced("44", 6, 0.03))], day(0), false) fails :too_soon(_)
  expect register.revise(id, [:put(priced("44", 36, 0.03))], day(30), false) fails :too_soon(_)
  expect json.try_decode<Register>(json.encode(register)) == register

  var other = copy register
  other.revise(id, [:put(priced("44", 0, 0.02))], day(0), false)

  register.revise(id, [:put(priced("44", 7, 0.03)), :put(block("44", 20))], day(0), false)
  register.revise(id, [:put(priced("44", 30, 0.03))], day(30), false)
}

test "forgetting the past keeps a blocked range's last price" {
  var register = Register()
  id = register.save_customer(none, "Lumen", Terms { notice_days: 7 })
  blocked = each("44", "4470")
  register.revise(
    id,
    [
      :put(priced("44", -9, 0.02)),
      :put(block(blocked, -5)),
      :put(priced("44", if blocked == "44" { 9 } else { -3 }, 0.5)),
    ],
    day(0),
    true,
  )
  register.forget_before(day(0))
  expect register.revise(id, [:put(priced("4470", 0, 0.03))], day(0), false) fails :too_soon(_)
  register.revise(id, [:put(priced("4470", 0, 0.02))], day(0), false)
}

test "a notice's block keeps alive a price cut that it covers" {
  var register = Register()
  id = register.save_customer(none, "Lumen", Terms { notice_days: 7 })
  (blocked, cut_on) = (each("44", "4470"), each(0, 3))
  register.revise(
    id,
    [:put(priced("44", -9, 0.02)), :put(priced("44", cut_on, 0.01))],
    day(0),
    true,
  )
  register.give_notice(id, [block(blocked, 0), block(blocked, 3), priced(blocked, 7, 0.22)], day(0))
  expect register.revise(id, [:put(priced(blocked, 4, 0.02))], day(0), false) fails :too_soon(_)
  register.revise(id, [:put(priced(blocked, 4, 0.01))], day(0), false)
}
