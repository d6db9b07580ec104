// Shows how each list prices one call, and how that's going to change.
import time { Date }
import ../rules/customers { Customer }
import ../rules/deck { Deck }
import ../rules/digits { Digits }
import ../rules/quotes { Quote }
import ../rules/routing { Choice }
import ../state
import ./numbers { Matched }
import ./wording { charge_text, dollars, margin_text, span_text }

// Customers that use the same suppliers are shown together, above what those charge.
pub view CallTrace(number: Digits, day: Date, customers: [Customer]) {
  live groups = Set.of(customers.map(it => ids_used(it.choice))).keys()

  for at, ids in @groups key at {
    <GroupTrace
      number={number}
      day={day}
      customers={customers.filter(it => ids_used(it.choice) == ids)}
      choice={ids}
    />
  }
  if customers.is_empty() {
    <GroupTrace number={number} day={day} customers={[]} choice={none}/>
  }
}

fn ids_used(choice: Choice) -> List<Int> {
  state.register.suppliers.filter_map(it => if routing.is_used(it, choice) { it.id } else { none })
}

view GroupTrace(number: Digits, day: Date, customers: [Customer], choice: Choice) {
  live suppliers = state.register.suppliers
  live route = routing.cheapest(routing.used(@suppliers, choice), number, day)

  <ul class="trace" aria-label="Customers' rates">
    for customer in customers {
      quote = Quote { sell: customer.deck.rate(number, day), route: @route }
      <TraceRow name={customer.name} verb="pays" deck={customer.deck} number={number} day={day}>
        <Verdict quote={quote}/>
      </TraceRow>
    }
  </ul>
  <ul class="trace suppliers" aria-label="Suppliers' rates">
    for supplier in @suppliers {
      <TraceRow name={supplier.name} verb="charges" deck={supplier.deck} number={number} day={day}>
        if @route?.supplier == supplier.name { <span class="badge primary">"cheapest"</span> }
        if not routing.is_used(supplier, choice) { <span class="badge unused">"not used"</span> }
      </TraceRow>
    }
  </ul>
}

view TraceRow(name: Str, verb: Str, deck: Deck, number: Digits, day: Date, children: view()) {
  matched = deck.longest_match(number, day)

  <li>
    <div class="who">
      <span>
        <b>{name}</b>
        if matched?.charge != :blocked { " {verb}" }
      </span>
      <small>
        if matched is some(found) {
          "by {found.prefix}"
          if deck.fallback(found.prefix, day) is some(broader) {
            match broader.charge {
              :priced(price) => ", and not {broader.prefix} at {dollars(price)}"
              :blocked => ", and not the block on {broader.prefix}"
            }
          }
        } else {
          "No prefix matches"
        }
      </small>
    </div>
    <Matched number={number} prefix={matched?.prefix else ""}/>
    <b class="price">{matched.map(found => charge_text(found.charge)) else "–"}</b>
    <span class="verdict">children()</span>
  </li>
}

view Verdict(quote: Quote) {
  <span
    class="badge"
    class.danger={quote.is_loss()}
    class.success={quote.margin() is not none and not quote.is_loss()}
    class.warning={quote.is_unrouted()}
  >
    {margin_text(quote)}
  </span>
}

pub view Outlook(number: Digits, customer: Customer) {
  <ol class="outlook" aria-label="From today on">
    for period in quotes.timeline(
      customer.deck,
      state.register.suppliers_of(customer),
      number,
      state.today,
    )
        key "{period.span.from}" {
      <li class.losing={period.quote.is_loss()}>
        <div class="row">
          <b>{span_text(period.span.from, period.span.until, state.today)}</b>
          <Verdict quote={period.quote}/>
        </div>
        <small>
          if period.quote.sell is some(sell) { "Sells at {dollars(sell.price)}. " }
          if period.quote.route is some(route) {
            "{route.supplier} charges {dollars(route.rate.price)}."
          }
        </small>
      </li>
    }
  </ol>
}
