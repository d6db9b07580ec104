// Adds or changes a supplier or a customer.
import widgets/dialog
import ../rules/customers { NoticeDays, Terms }
import ../rules/prices { Markup }
import ../state

// A customer has terms, and a supplier has none. One that's still to be added has no id.
pub data Party { id: Int? = none, name: Text = "", terms: Terms? = none }

pub fn Party.role(self) -> Str {
  if @terms is none { "supplier" } else { "customer" }
}

pub view PartyDialog(party: Party, on.saved: Int, on.close) {
  var name = party.name
  var notice_days: NoticeDays? = party.terms?.notice_days
  var markup: Markup? = party.terms?.markup
  var problem: Text? = none

  fn save() {
    var terms: Terms? = none
    if party.terms is not none {
      (some(days), some(percent)) = (@notice_days, @markup) else {
        @problem = "Give the notice period and the markup, as whole numbers."
        return
      }

      terms = Terms { notice_days: days, markup: percent }
    }

    id = state.save_party(party.id, @name, terms) catch refusal {
      @problem = refusal.message()
      return
    }

    on.saved(id)
  }

  title = "{if party.id is none { "New" } else { "Edit" }} {party.role()}"

  <dialog.AlertDialog aria-label={title} on.close={on.close()}>
    <form on.submit={save()} on.input={@problem = none}>
      <h2>{title}</h2>
      <label>"Name" <input autofocus value={edit @name}/></label>
      if party.terms is not none {
        <div class="fields">
          <label>
            "Notice period, days" <input inputmode="numeric" value={edit @notice_days}/>
          </label>
          <label>"Usual markup, %" <input inputmode="numeric" value={edit @markup}/></label>
        </div>
      }
      if @problem is some(message) { <p class="alert danger" role="alert">{message}</p> }
      <footer>
        <button type="button" on.click={on.close()}>"Cancel"</button>
        <button class="primary">"Save"</button>
      </footer>
    </form>
  </dialog.AlertDialog>
}
