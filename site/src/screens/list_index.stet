// The suppliers and customers, each of which has one rate list.
import icons { Icon }
import router
import ../parts/layout { Layout }
import ../parts/party_dialog { Party, PartyDialog }
import ../rules/customers { Terms }
import ../rules/deck { Deck }
import ../state

pub view ListIndex() at "/lists" in Layout {
  var adding: Party? = none

  <title>"Rate lists · Rate Deck Register"</title>
  <header>
    <hgroup>
      <h1>"Rate lists"</h1>
      <p>"What each supplier charges you, and what each customer pays."</p>
    </hgroup>
  </header>
  <div class="columns">
    <section>
      <header>
        <h2>"Suppliers"</h2>
        <button on.click={@adding = Party {}}><Icon name={icons.plus}/>"Add supplier"</button>
      </header>
      for supplier in state.register.suppliers {
        <ListCard id={supplier.id} name={supplier.name} deck={supplier.deck}/>
      }
      if state.register.suppliers.is_empty() {
        <p class="empty">"No suppliers yet. Calls go to the cheapest one."</p>
      }
    </section>
    <section>
      <header>
        <h2>"Customers"</h2>
        <button on.click={@adding = Party { terms: Terms {} }}>
          <Icon name={icons.plus}/>"Add customer"
        </button>
      </header>
      for customer in state.register.customers {
        <ListCard
          id={customer.id}
          name={customer.name}
          deck={customer.deck}
          terms={customer.terms}
        />
      }
      if state.register.customers.is_empty() {
        <p class="empty">"No customers yet. Each has its own notice period."</p>
      }
    </section>
  </div>
  if @adding is some(party) {
    <PartyDialog party={party} on.saved={router.push("/lists/{value}")} on.close={@adding = none}/>
  }
}

view ListCard(id: Int, name: Str, deck: Deck, terms: Terms? = none) {
  in_force = deck.listings.count((_, listing) => listing.history.charge_on(state.today) is not none)
  changing =
    deck.listings.count((_, listing) => listing.history.next_new_charge(state.today) is not none)
  losing = Set.of(state.findings.filter(it => it.customer_id == id).map(it => it.prefix)).size

  <a class="card list-card" href="/lists/{id}" aria-label={name}>
    <span>
      <b>{name}</b>
      <small>
        "{in_force.with_noun("prefix", "prefixes")} in force"
        if terms is some(agreed) { " · {agreed.notice_days}-day notice" }
      </small>
    </span>
    if changing > 0 { <span class="badge">"{changing} changing"</span> }
    if losing > 0 {
      <span class="badge danger">{losing.with_noun("losing range", "losing ranges")}</span>
    }
    <Icon name={icons.chevron_right}/>
  </a>
}
