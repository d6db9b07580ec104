import ./sample { sample_register }
import ./rules/customers { Terms }
import ./rules/edits { Edit }
import ./rules/fixtures {
  SmallDay, SmallLine, SmallRegister, day, model_cost, priced, small_numbers,
}

// The customer pays 0.02 for all of +44 and gets 7 days' notice. Today is day 0.
fn summary_of(costs: [(Digits, Int, Price)]) -> Summary {
  var built = Register()
  supplier = built.save_supplier(none, "North")
  customer = built.save_customer(none, "Lumen", Terms { notice_days: 7 })
  changes = costs.map(((prefix, from, price)) => Edit.put(priced(prefix, from, price)))
  built.revise(supplier, changes, day(0), true)
  built.revise(customer, [:put(priced("44", 0, 0.02))], day(0), true)
  summarize(find_all(built, day(0)).losses, day(0))
}

test "the deepest loss is today's, even if a deeper one is coming" {
  summary = summary_of([("441", 0, 0.03), ("442", 0, 0.04), ("443", 1, 0.9)])
  expect summary.deepest?.prefix == "442"
  expect (summary.now, summary.soon) == (2, 1)
}

test "the next notice is the earliest that can still be given, which may be today's" {
  summary = summary_of([("441", 6, 0.03), ("442", 9, 0.03), ("443", 7, 0.03)])
  expect summary.most_urgent?.prefix == "443" and summary.most_urgent?.notice_by == day(0)
}

test "no notice can head off a loss that has begun, though it deepens later" {
  expect summary_of([("441", 0, 0.03), ("441", 20, 0.04)]).most_urgent is none
}

fn lumen_losing_today(built: Register) -> List<Text> {
  find_all(built, day(0)).losses
    .filter(it => it.customer == "Lumen Mobile" and it.from == day(0))
    .map(it => it.prefix)
}

// The other suppliers would cut these six into ten, at 4487, 4915, 49151 and 4916.
test "the sample's Lumen Mobile loses on more ranges over Meridian Transit alone" {
  var built = sample_register(day(0))
  expect lumen_losing_today(built) == ["4470", "447624", "4487"]
  built.choose_suppliers(4, some([2]))
  expect lumen_losing_today(built) == ["18763", "4470", "447624", "447797", "448", "491"]
}

fn puts(lines: [SmallLine]) -> List<Edit> { lines.map(small => Edit.put(small.line())) }

test "each customer's range is counted once, as losing now or else as losing soon" (
  bought: List<SmallLine>,
  first: List<SmallLine>,
  second: List<SmallLine>,
  today: SmallDay,
) {
  var built = Register()
  supplier = built.save_supplier(none, "North")
  built.revise(supplier, puts(bought), day(0), true)
  for (name, sold) in [("Lumen", first), ("Harbor", second)] {
    id = built.save_customer(none, name, Terms {})
    built.revise(id, puts(sold), day(0), true)
  }

  costs = built.suppliers[0].deck
  var now = 0, soon = 0
  for customer in built.customers {
    prefixes = customer.deck.listings.keys() + costs.listings.keys()
    var counted = Set<Digits>()
    for number in small_numbers {
      range = prefixes.filter(it => number.starts_with(it)).max_by(it => it.size) else continue
      if not counted.add(range) { continue }
      for on in today..=6 {
        sell = customer.deck.price(number, day(on)) else continue
        if sell >= (costs.price(number, day(on)) else 0) { continue }
        if on == today { now += 1 } else { soon += 1 }
        break
      }
    }
  }

  findings = find_all(built, day(today)).losses
  summary = summarize(findings, day(today))
  expect (summary.now, summary.soon) == (now, soon)
  expect Set.of(findings.map(finding => finding.id())).size == findings.size
}

test "each call is costed and divided by its own customer's suppliers" (
  small: SmallRegister,
  on: SmallDay,
) {
  built = small.full()
  findings = find_all(built, day(0)).losses
  for at, customer in built.customers {
    lists = (customer.choice else [1, 2]) + [customer.id]
    prefixes = lists.flat_map(id => built.deck(id)?.listings.keys() else [])
    for number in small_numbers {
      range = prefixes.filter(it => number.starts_with(it)).max_by(it => it.size)
      reported = findings.filter(it => {
        it.customer_id == customer.id
          and it.prefix == range
          and it.from <= day(on)
          and is_before(day(on), it.until)
      })

      if customer.deck.price(number, day(on)) is some(sell)
          and model_cost(built, at, number, day(on)) is some(cost)
          and sell < cost {
        expect reported.map(it => it.cost) == [cost]
      } else {
        expect reported.is_empty()
      }
    }
  }
}

test "each call that's sold with no route is in one row, whose days are all in a stretch" (
  small: SmallRegister,
  today: SmallDay,
) {
  built = small.full()
  rows = find_all(built, day(today)).unrouted
  for at, customer in built.customers {
    lists = (customer.choice else [1, 2]) + [customer.id]
    prefixes = lists.flat_map(id => built.deck(id)?.listings.keys() else [])
    for number in small_numbers {
      range = prefixes.filter(it => number.starts_with(it)).max_by(it => it.size)
      own = rows.filter(it => it.customer_id == customer.id and it.prefix == range)
      expect own.all(row => own.all(other => other.until != row.from))
      for on in 0..=6 {
        is_due = on >= today
          and customer.deck.price(number, day(on)) is not none
          and model_cost(built, at, number, day(on)) is none
        expect own.count(it => it.from <= day(on) and is_before(day(on), it.until))
          == if is_due { 1 } else { 0 }
      }
    }
  }
}

type ShortNotice = Int where 0 <= it <= 2

test "the next notice is due just in time for the first call that would start to lose money" (
  bought: List<SmallLine>,
  sold: List<SmallLine>,
  notice_days: ShortNotice,
) {
  var built = Register()
  supplier = built.save_supplier(none, "North")
  built.revise(supplier, puts(bought), day(0), true)
  customer = built.save_customer(none, "Lumen", Terms { notice_days })
  built.revise(customer, puts(sold), day(0), true)

  var deadlines = List<Date>()
  for number in small_numbers {
    is_losing = List.filled_by(7, on => {
      built.customers[0].deck.price(number, day(on)) is some(sell)
        and sell < (built.suppliers[0].deck.price(number, day(on)) else 0)
    })

    for on in max(notice_days, 1)..7 {
      if is_losing[on] and not is_losing[on - 1] { deadlines.push(day(on - notice_days)) }
    }
  }

  expect summarize(find_all(built, day(0)).losses, day(0)).most_urgent?.notice_by == deadlines.min()
}
