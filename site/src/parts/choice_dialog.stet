// Chooses the suppliers that carry a customer's calls, and first shows what that would open.
import unicode
import widgets/combobox { MultiSelect, Option }
import widgets/dialog
import ../rules/customers { Customer }
import ../rules/impact { Impact, assess_choice }
import ../rules/routing { Choice, Supplier }
import ../state
import ./review { Opened }

fn option_of(supplier: Supplier) -> Option {
  Option { value: "{supplier.id}", label: supplier.name }
}

pub view ChoiceDialog(customer: Customer, on.close) {
  var uses_all = customer.choice is none
  var picked: List<Int> = customer.choice else []
  var search = ""
  var problem: Text? = none

  live chosen = state.register.suppliers.filter(it => @picked.has(it.id))
  live choice: Choice = if @uses_all { none } else { some(@chosen.map(it => it.id)) }
  live is_complete = @uses_all or not @chosen.is_empty()
  live impact = if @is_complete {
    assess_choice(state.register, customer.id, @choice, state.today)
  } else {
    Impact {}
  }

  live offered = state.register.suppliers
    .filter(it => unicode.lower(it.name).contains(unicode.lower(@search.trim())))
    .map(option_of)

  fn save() {
    state.choose_suppliers(customer.id, @choice) catch refusal {
      @problem = refusal.message()
      return
    }

    on.close()
  }

  fn pick(options: [Option]) {
    @picked = options.filter_map(option => option.value.to_int())
    @problem = none
  }

  title = "Suppliers for {customer.name}"

  <dialog.AlertDialog class="roomy" aria-label={title} on.close={on.close()}>
    <form on.submit={save()} on.input={@problem = none}>
      <h2>{title}</h2>
      <fieldset>
        <legend class="muted">"Each call goes to the cheapest of them that carries it."</legend>
        <label>
          <input type="radio" name="uses" checked={@uses_all} on.change={@uses_all = true}/>
          "All suppliers, later ones included"
        </label>
        <label>
          <input type="radio" name="uses" checked={not @uses_all} on.change={@uses_all = false}/>
          "Just the ones that I choose"
        </label>
      </fieldset>
      if not @uses_all {
        <MultiSelect
          aria-label="Chosen suppliers"
          placeholder="Add a supplier"
          chosen={@chosen.map(option_of)}
          options={@offered}
          on.search={@search = value}
          on.change={pick(value)}
        />
      }
      <Opened impact={@impact}/>
      if @is_complete and @impact == Impact {} {
        <p class="muted">"This opens no loss, and takes no call's last route away."</p>
      }
      if @problem is some(message) { <p class="alert danger" role="alert">{message}</p> }
      <footer>
        <button type="button" on.click={on.close()}>"Cancel"</button>
        <button class="primary">"Save suppliers"</button>
      </footer>
    </form>
  </dialog.AlertDialog>
}
