// Proposes the rates that end one customer's losses, and gives notice of them.
import icons { Icon }
import time { Date }
import widgets/tabs
import widgets/toasts
import ../parts/layout { Layout }
import ../parts/notice_list { NoticeList }
import ../parts/numbers { Dialed }
import ../parts/step_table { StepTable }
import ../parts/wording { short_date }
import ../rules/customers { Customer }
import ../rules/digits { Digits }
import ../rules/prices { Markup }
import ../rules/proposals { Options }
import ../state

pub view ProposalScreen(edit customer: Int = 0) at "/proposals" in Layout {
  live customers = state.register.customers
  live shown = state.register.customer(@customer) else @customers.first()

  <title>"Proposals · Rate Deck Register"</title>
  <header>
    <hgroup>
      <h1>"Proposed rates"</h1>
      <p>
        "Each losing range goes up once the notice has run. Every other number keeps its price."
      </p>
    </hgroup>
  </header>
  if @shown is some(buyer) {
    <tabs.Tabs
      id="customers"
      class="customer-tabs"
      aria-label="Customers"
      items={@customers.map(it => it.id)}
      selected={buyer.id}
      on.select={@customer = value}
    >
      view label(id) { "{state.register.customer(id)?.name else ""}" }
    </tabs.Tabs>
    <tabs.Panel id="customers" class="stack">
      <h2 class="whose">{buyer.name}</h2>
      <Proposal key={buyer.id} customer={buyer}/>
      if not buyer.notices.is_empty() { <NoticeList customer={buyer}/> }
    </tabs.Panel>
  } else {
    <p class="empty">"There are no customers to propose rates for."</p>
  }
}

view Proposal(customer: Customer) {
  var markup: Markup? = customer.terms.markup
  var no_sooner_than: Date? = none
  var skipped = Set<Digits>()
  var blocks_meanwhile = false

  live options = Options {
    markup: @markup else customer.terms.markup,
    no_sooner_than: @no_sooner_than,
    skipped: @skipped,
    blocks_meanwhile: @blocks_meanwhile,
  }

  live increases_from = proposals.first_increase_day(customer, @options, state.today)
  live lines_from = proposals.first_line_day(customer, @options, state.today)
  live steps =
    proposals.propose(customer, state.register.suppliers_of(customer), @options, state.today)

  fn give_notice() {
    if @markup is none or @steps.is_empty() { return }
    state.give_notice(customer.id, @steps.map(step => step.line)) catch refusal {
      return toasts.show(refusal.message(), kind: :error)
    }

    toasts.show("The rates are scheduled. Send {customer.name} the notice today.", kind: :success)
  }

  <NoticeStrip customer={customer} increases_from={@increases_from}/>
  <div class="controls">
    <label>
      "Markup on cost, %" <input class="markup" inputmode="numeric" value={edit @markup}/>
    </label>
    <label>
      "Start no sooner than"
      <input
        type="date"
        min={customer.terms.first_allowed(state.today)}
        value={edit @no_sooner_than}
      />
    </label>
    <label class="meanwhile">
      <input type="checkbox" checked={edit @blocks_meanwhile}/>"Block them until then"
    </label>
    <button
      class="primary end"
      disabled={@steps.is_empty() or @markup is none}
      on.click={give_notice()}
    >
      "Schedule and give notice"
    </button>
  </div>
  if @markup is none {
    <p class="alert warning" role="alert">
      "Give the markup as a whole percentage, from 0 to 1000."
    </p>
  } else if @steps.is_empty() {
    <p class="alert success" role="status">
      if @skipped.is_empty() { "Nothing" } else { "Nothing else" }
      " loses money from {short_date(@lines_from, state.today)} on, so there's nothing to propose."
    </p>
  } else {
    <StepTable steps={@steps} on.skip={@skipped.add(value)}/>
  }
  if @no_sooner_than is some(wanted) and wanted < @increases_from {
    <p class="alert warning" role="alert">
      "That day is inside the notice period, so "
      if @blocks_meanwhile { "no increase" } else { "nothing" }
      " starts before {short_date(@increases_from, state.today)}."
    </p>
  }
  if not @skipped.is_empty() {
    <div class="row">
      <span class="muted">"Left to lose money:"</span>
      for prefix in @skipped.keys() {
        <button
          class="small"
          aria-label="Put back {prefix}"
          on.click={_ = @skipped.swap_remove(prefix)}
        >
          <Dialed number={prefix}/><Icon name={icons.x}/>
        </button>
      }
    </div>
  }
}

view NoticeStrip(customer: Customer, increases_from: Date) {
  days = customer.terms.notice_days
  losing = state.findings.filter(it => it.customer_id == customer.id and it.from < increases_from)
  count = Set.of(losing.map(it => it.prefix)).size

  <div class="strip">
    <div>
      <small>"With notice given"</small><b>"Today, {short_date(state.today, state.today)}"</b>
    </div>
    <div class="wait">
      <b>"{days}-day notice"</b>
      <small class.danger={count > 0}>
        if count == 0 {
          "Nothing loses money meanwhile"
        } else {
          "{count.with_noun("range loses", "ranges lose")} money meanwhile"
        }
      </small>
    </div>
    <div class="last">
      <small>"Earliest increase"</small><b>{short_date(increases_from, state.today)}</b>
    </div>
  </div>
}
