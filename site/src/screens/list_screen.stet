// One supplier's or customer's rate list.
import browser
import icons { Icon }
import router
import widgets/menus { Menu, MenuItem }
import widgets/toasts
import ../parts/choice_dialog { ChoiceDialog }
import ../parts/delete_dialog { DeleteDialog }
import ../parts/history_dialog { HistoryDialog }
import ../parts/import_dialog { ImportDialog }
import ../parts/layout { Layout }
import ../parts/party_dialog { Party, PartyDialog }
import ../parts/rate_dialog { RateDialog }
import ../parts/rate_table { RateTable }
import ../rules/customers { Customer }
import ../rules/deck { Deck }
import ../rules/digits { Digits }
import ../rules/routing
import ../rules/sheets
import ../state
import ../undo_history

pub view ListScreen(id: Int) at "/lists/{id}" in Layout {
  if party_of(id) is some(party) and state.register.deck(id) is some(deck) {
    <title>"{party.name} · Rate Deck Register"</title>
    <RateList id={id} party={party} deck={deck}/>
  } else {
    <title>"Rate Deck Register"</title>
    <div class="empty">
      <h1>"There's no such list"</h1>
      <a href="/lists">"See the rate lists"</a>
    </div>
  }
}

fn party_of(id: Int) -> Party? {
  if state.register.customer(id) is some(customer) {
    return Party { id, name: customer.name, terms: customer.terms }
  }

  Party { id, name: (try state.register.supplier(id)).name }
}

fn routing_text(customer: Customer) -> Text {
  if customer.choice is none { return "Routed over all suppliers." }
  names = state.register.suppliers.filter_map(it => if routing.is_used(it, customer.choice) {
    it.name
  } else {
    none
  })

  if names.is_empty() {
    return "Its chosen suppliers have been removed, so it has no route."
  }

  "Routed over just {names.join(", ")}."
}

type OpenDialog = details | suppliers | importing | rate(Digits?) | history(Digits) | delete(Digits)

view RateList(id: Int, party: Party, deck: Deck) {
  var open: OpenDialog? = none

  fn remove() {
    state.remove_party(id) catch refusal { return toasts.show(refusal.message(), kind: :error) }
    toasts.show("{party.name} was removed. Undo can bring it back {undo_history.limits}.")
    router.push("/lists")
  }

  <header>
    <hgroup>
      <h1>{party.name}</h1>
      <p>
        if party.terms is some(terms) {
          "Customer · {terms.notice_days}-day notice of increases · {terms.markup}% usual markup"
        } else {
          "Supplier"
        }
      </p>
    </hgroup>
    <button on.click={@open = :importing}><Icon name={icons.upload}/>"Import rates"</button>
    <button class="primary" on.click={@open = :rate(none)}>
      <Icon name={icons.plus}/>"Add rate"
    </button>
    <Menu class="icon" aria-label="More for this list">
      view label() { <Icon name={icons.ellipsis}/> }
      <MenuItem on.click={@open = :details}>"Edit {party.role()}"</MenuItem>
      <MenuItem on.click={Files.download(File([sheets.write(deck.lines())], "{party.name}.csv"))}>
        "Download as CSV"
      </MenuItem>
      <MenuItem class="danger" on.click={remove()}>"Remove {party.role()}"</MenuItem>
    </Menu>
  </header>
  if state.register.customer(id) is some(customer) {
    <div class="row">
      <span>{routing_text(customer)}</span>
      <button class="small" on.click={@open = :suppliers}>"Choose suppliers"</button>
    </div>
  }
  <RateTable
    deck={deck}
    on.change={@open = :rate(value)}
    on.history={@open = :history(value)}
    on.delete={@open = :delete(value)}
  />
  match @open {
    // The form starts over if another tab changes the details, or it would save the old ones again.
    some(:details) => <PartyDialog
      key={party}
      party={party}
      on.saved={@open = none}
      on.close={@open = none}
    />
    some(:suppliers) => if state.register.customer(id) is some(customer) {
      <ChoiceDialog key={customer.choice} customer={customer} on.close={@open = none}/>
    }
    some(:rate(known)) => <RateDialog id={id} deck={deck} known={known} on.close={@open = none}/>
    some(:history(prefix)) => <HistoryDialog
      id={id}
      deck={deck}
      prefix={prefix}
      on.close={@open = none}
    />
    some(:delete(prefix)) => <DeleteDialog
      id={id}
      deck={deck}
      prefix={prefix}
      on.close={@open = none}
    />
    some(:importing) => <ImportDialog id={id} deck={deck} on.close={@open = none}/>
    none => {}
  }
}
