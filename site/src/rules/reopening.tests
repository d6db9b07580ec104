import time { Date }
import ./customers { Terms }
import ./deck { Deck, Line }
import ./digits { Digits }
import ./edits { Edit }
import ./fixtures { SmallLine, block, day, small_numbers }
import ./impact { assess }
import ./prices { Price }
import ./register { Register }

const notice_days = 3
const last_day = 9

// The model knows nothing of prefixes. For each number and day, it has any price that a block took
// away and that still counts.
data Model { taken: Map<(Digits, Int), Price> = Map() }

fn Model.last_price(self, deck: Deck, number: Digits, on: Int) -> Price? {
  for earlier in reverse -1..=on {
    if deck.price(number, day(earlier)) is some(price) { return price }
    if @taken.get((number, earlier)) is some(price) { return price }
  }

  none
}

fn Model.follow(edit self, before: Deck, after: Deck, today: Int) {
  for number in small_numbers {
    for on in -1..=last_day {
      if after.price(number, day(on)) is not none {
        _ = @taken.swap_remove((number, on))
      } else if after.blocks(number, day(on)) and on < today + notice_days {
        if before.price(number, day(on)) is some(price)
            and (on <= today or before.price(number, day(on - 1)) != price) {
          @taken[(number, on)] = price
        }
      }

      // A price that hasn't begun only counts as a cut.
      if on > today
          and @taken.get((number, on)) is some(price)
          and @last_price(after, number, on - 1) is some(was)
          and price >= was {
        _ = @taken.swap_remove((number, on))
      }
    }
  }
}

fn Model.is_increase(self, before: Deck, after: Deck, today: Int) -> Bool {
  any number in small_numbers {
    any on in -1..today + notice_days {
      after.price(number, day(on)) is some(now)
        and @last_price(before, number, on) is some(was)
        and now > was
    }
  }
}

// A block may be dated back, and a price or a deletion is dated from today on.
type Step =
  | put(SmallLine, was_told: Bool)
  | block(SmallLine)
  | block_by_notice(SmallLine)
  | erase_block(SmallLine)
  | delete(SmallLine, was_told: Bool)
  | wait

type Steps = List<Step> where it.size <= 16

fn edit_for(step: Step, deck: Deck, today: Int) -> Edit? {
  match step {
    :put(small, _) => :put(Line { ..small.line(), from: day(max(small.from, today)) })
    :block(small) => :put(block(small.line().prefix, small.from))
    :block_by_notice(small) => :put(block(small.line().prefix, max(small.from, today)))
    :delete(small, _) => :delete(small.line().prefix, day(max(small.from, today)))
    :erase_block(small) => {
      prefix = small.line().prefix
      entry = try deck.listings.get(prefix)?.history.changes.last_where(it => it.is_blocked)
      :erase(prefix, entry.from)
    }
    :wait => none
  }
}

// Such an edit says that the record of the past was wrong, which the model doesn't follow.
fn corrects_the_past(before: Deck, after: Deck, today: Int) -> Bool {
  any number in small_numbers {
    any on in -1..today {
      after.price(number, day(on)) != before.price(number, day(on))
        and not after.blocks(number, day(on))
    }
  }
}

// Returns the last price that the preview gives for just this number.
fn previewed(register: Register, number: Digits, on: Int) -> Price? {
  line = Line { prefix: number, from: day(on), price: some(1) }
  assess(register, 1, [:put(line)], day(on)).shifts[0].last_price
}

test "after any run of saves, each number is judged by its own last price, and the preview gives it" (
  paid: List<SmallLine>,
  steps: Steps,
) {
  set_time_limit(120s)
  var register = Register(), model = Model {}, today = 1
  id = register.save_customer(none, "Lumen", Terms { notice_days })
  past = paid.map(small => Edit.put(Line { ..small.line(), from: day(-1) }))
  register.revise(id, past, day(-1), true)

  for step in steps {
    if step is :wait and today < 5 { today += 1 }
    before = copy register.customers[0].deck
    change = edit_for(step, before, today) else continue
    after = edits.applied(before, [change])
    if corrects_the_past(before, after, today) { continue }
    was_told = step is :put(_, true) | :delete(_, true)
    is_increase = model.is_increase(before, after, today)
    expect (assess(register, id, [change], day(today)).early is not none) == is_increase

    if is_increase and not was_told {
      expect register.revise(id, [change], day(today), false) fails :too_soon(_)
      continue
    }

    if step is :block_by_notice(_) and change is :put(line) {
      register.give_notice(id, [line], day(today))
    } else {
      register.revise(id, [change], day(today), was_told)
    }

    model.follow(before, after, today)
  }

  deck = copy register.customers[0].deck
  var forgetful = copy register
  forgetful.forget_before(day(today))
  for number in small_numbers {
    for on in today..=last_day {
      last = model.last_price(deck, number, on)
      expect previewed(register, number, on) == last

      // Once the past is forgotten, a range that's deleted may have no last price.
      remembered = previewed(forgetful, number, on)
      expect remembered == last or (remembered is none and deck.charge(number, day(today)) is none)
    }
  }
}
