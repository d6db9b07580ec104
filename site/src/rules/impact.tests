import ./customers { Terms }
import ./deck { Line }
import ./digits { Digits }
import ./fixtures { day }
import ./prices { Price }

fn put(prefix: Digits, from: Int, price: Price) -> Edit {
  :put(Line { prefix, from: day(from), price })
}

// The supplier has the id 1. The customer has the id 2, and already loses on 447.
fn opened_by(id: Int, change: Edit) -> List<Text> {
  var built = Register()
  _ = built.save_supplier(none, "North")
  _ = built.save_customer(none, "Lumen", Terms {})
  built.revise(1, [put("44", 0, 0.01), put("447", 0, 0.05), put("4477", 0, 0.01)], day(0), true)
  built.revise(2, [put("44", 0, 0.02)], day(0), true)
  assess(built, id, [change], day(0)).new_losses.map(it => {
    "{it.loss.range.prefix} {it.loss.span.from} {prices.text(it.loss.per_minute())}"
  })
}

test "a loss that's opened or deepened is reported" {
  expect opened_by(1, :delete("4477", day(3))) == ["4477 2027-01-04 0.0300"]
  expect opened_by(1, put("447", 3, 0.06)) == ["447 2027-01-04 0.0400"]
  expect opened_by(2, put("447", 3, 0.005)) == ["447 2027-01-04 0.0450", "4477 2027-01-04 0.0050"]
}

test "a loss that's unchanged or eased isn't" {
  expect opened_by(1, put("44", 3, 0.015)).is_empty()
  expect opened_by(1, put("447", 3, 0.04)).is_empty()
}
