// Dials any number on any day, and shows which prefix decides its rate in every list.
import time { Date }
import ../findings { summarize }
import ../parts/call_trace { CallTrace }
import ../parts/layout { Layout }
import ../parts/links
import ../rules/countries
import ../rules/deck { Deck }
import ../rules/digits { Digits }
import ../rules/naming
import ../state

pub view Lookup(edit number: Text = "", edit day: Date? = none) at "/lookup" in Layout {
  <title>"Look up a number · Rate Deck Register"</title>
  <header>
    <hgroup>
      <h1>"Look up a number"</h1>
      <p>
        "In each list, the longest matching prefix that's in force on the day decides the rate."
      </p>
    </hgroup>
  </header>
  <div class="controls">
    <label>
      "Dialed number"
      <input
        class="digits dial"
        type="tel"
        placeholder="+44 7700 900123"
        autofocus
        value={edit @number}
      />
    </label>
    <label>
      "On"
      <input class="dial-day" type="date" value={@day else state.today} on.change={@day = value}/>
    </label>
  </div>
  if countries.read_dialed(@number) is some(dialed) {
    <Result number={dialed} day={@day else state.today}/>
  } else if @number.trim() is "" | "+" | "0" | "00" {
    <div class="empty">
      <p>"Type a number with its country code, and watch the match lengthen with each digit."</p>
      if summarize(state.findings, state.today).deepest is some(finding) {
        <button on.click={(@number, @day) = ("+{finding.example}", some(finding.from))}>
          "Try one that loses money"
        </button>
      }
    </div>
  } else {
    <p class="alert warning" role="alert">
      "A number has up to 15 digits, and begins with its country code."
    </p>
  }
}

view Result(number: Digits, day: Date) {
  customers = state.register.customers
  buyer = customers.first_where(it => it.deck.rate(number, day) is not none) else customers.first()

  <article class="card panel">
    <header>
      <h2>{naming.destination(buyer?.deck else Deck {}, state.register.suppliers, number)}</h2>
      if buyer is some(customer) {
        <a href={links.to_overlay(customer.id, number, day)}>"See it in the overlay"</a>
      }
    </header>
    <CallTrace number={number} day={day} customers={customers}/>
  </article>
}
