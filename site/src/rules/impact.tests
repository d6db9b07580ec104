import ./customers { Terms }
import ./digits { Digits }
import ./fixtures {
  ListId, SmallChoice, SmallDay, SmallEdit, SmallRegister, day, model_cost, priced, small_numbers,
}
import ./prices { Amount }

fn lost_by(harm: Harm) -> Amount {
  :loss(sell, cost) = harm.kind else panic("only a loss has prices")
  Amount(cost) - sell
}

// The supplier has the id 1. The customer has the id 2, and already loses on 447.
fn opened_by(id: Int, change: Edit) -> List<Text> {
  var built = Register()
  _ = built.save_supplier(none, "North")
  _ = built.save_customer(none, "Lumen", Terms {})
  built.revise(
    1,
    [:put(priced("44", 0, 0.01)), :put(priced("447", 0, 0.05)), :put(priced("4477", 0, 0.01))],
    day(0),
    true,
  )
  built.revise(2, [:put(priced("44", 0, 0.02))], day(0), true)
  assess(built, id, [change], day(0)).new_losses.map(it => {
    "{it.range.prefix} {it.span.from} {prices.text(lost_by(it))}"
  })
}

test "a loss that's opened or deepened is reported" {
  expect opened_by(1, :delete("4477", day(3))) == ["4477 2027-01-04 0.0300"]
  expect opened_by(1, :put(priced("447", 3, 0.06))) == ["447 2027-01-04 0.0400"]
  expect opened_by(2, :put(priced("447", 3, 0.005)))
    == ["447 2027-01-04 0.0450", "4477 2027-01-04 0.0050"]
}

test "a loss that's unchanged or eased isn't" {
  expect opened_by(1, :put(priced("44", 3, 0.015))).is_empty()
  expect opened_by(1, :put(priced("447", 3, 0.04))).is_empty()
}

// What a customer loses on a call, in millionths of a dollar. It's 0 if the call loses nothing.
fn model_loss(register: Register, customer: Int, number: Digits, on: Date) -> Int {
  sell = register.customers[customer].deck.price(number, on) else return 0
  cost = model_cost(register, customer, number, on) else return 0
  max(cost.units - sell.units, 0)
}

test "the preview reports just the losses that saving the edits opens or deepens" (
  small: SmallRegister,
  id: ListId,
  edited: List<SmallEdit>,
  today: SmallDay,
) {
  before = small.full()
  changes = edited.map(change => change.full())
  impact = assess(before, id, changes, day(today))
  var after = copy before
  if impact.early is not none {
    expect after.revise(id, changes, day(today), false) fails :too_soon(_)
  }

  after.revise(id, changes, day(today), impact.early is not none)

  expect_losses(impact, before, after, today)
  expect_unrouted(impact, before, after, today)
}

test "the preview of a choice reports just the losses that it opens or deepens, each once" (
  small: SmallRegister,
  choice: SmallChoice,
  today: SmallDay,
) {
  before = small.full()
  impact = assess_choice(before, 3, choice.ids, day(today))
  var after = copy before
  after.choose_suppliers(3, choice.ids)
  expect_losses(impact, before, after, today)
  expect_unrouted(impact, before, after, today)

  listed = ranges.listed_in(after.customers[0].deck, after.suppliers_of(after.customers[0]))
  expect impact.new_losses.all(it => listed.has(it.range.prefix))
  expect Set.of(impact.new_losses.map(it => (it.range.prefix, it.span.from))).size
    == impact.new_losses.size
}

fn is_unrouted(register: Register, customer: Int, number: Digits, on: Date) -> Bool {
  register.customers[customer].deck.price(number, on) is not none
    and model_cost(register, customer, number, on) is none
}

fn expect_unrouted(impact: Impact, before: Register, after: Register, today: Int) {
  for at, customer in after.customers {
    reported = impact.new_unrouted.filter(it => it.customer == customer.name)
    for number in small_numbers {
      for on in today..=6 {
        if is_unrouted(after, at, number, day(on))
            and not is_unrouted(before, at, number, day(on)) {
          expect reported.any(
            stretch => number.starts_with(stretch.range.prefix) and stretch.span.has(day(on))
          )
        }
      }
    }

    for stretch in reported {
      days = day(today).through(day(6)).filter(it => stretch.span.has(it))
      expect days.all(it => is_unrouted(after, at, stretch.range.example, it))
      expect days.any(it => not is_unrouted(before, at, stretch.range.example, it))
    }
  }
}

fn expect_losses(impact: Impact, before: Register, after: Register, today: Int) {
  for at, customer in after.customers {
    reported = impact.new_losses.filter(it => it.customer == customer.name)
    for number in small_numbers {
      for on in today..=6 {
        lost = model_loss(after, at, number, day(on))
        if lost <= model_loss(before, at, number, day(on)) { continue }
        expect any loss in reported {
          number.starts_with(loss.range.prefix)
            and loss.span.has(day(on))
            and lost_by(loss).units == lost
        }
      }
    }

    for loss in reported {
      example = loss.range.example
      expect model_loss(after, at, example, loss.span.from) == lost_by(loss).units
      expect any on in today..=6 {
        loss.span.has(day(on)) and model_loss(before, at, example, day(on)) < lost_by(loss).units
      }
    }
  }
}
