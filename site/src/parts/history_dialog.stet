// Lists every price or block that a prefix has had or will have, and erases one that's a mistake.
import time { Date }
import widgets/dialog
import ../rules/countries
import ../rules/deck { Deck }
import ../rules/digits { Digits }
import ../rules/edits { Edit }
import ../state
import ./review { ReviewForm }
import ./wording { change_text, short_date }

pub view HistoryDialog(id: Int, deck: Deck, prefix: Digits, on.close) {
  var chosen: Date? = none

  live changes: List<Edit> = if @chosen is some(day) { [:erase(prefix, day)] } else { [] }

  title = "History of {countries.dialed(prefix)}"

  <dialog.AlertDialog class="roomy" aria-label={title} on.close={on.close()}>
    <ReviewForm
      id={id}
      changes={@changes}
      missing="Choose the entry to erase."
      button="Erase entry"
      is_destructive={true}
      can_postpone={false}
      on.close={on.close()}
    >
      <h2>{title}</h2>
      <fieldset>
        <legend class="muted">
          "To call off a change or take back a mistake, choose its entry."
        </legend>
        if deck.listings.get(prefix) is some(listing) {
          for change in listing.history.changes key "{change.from}" {
            <label>
              <input
                type="radio"
                name="entry"
                checked={@chosen == change.from}
                on.change={@chosen = change.from}
              />
              "{change_text(change)} from {short_date(change.from, state.today)}"
            </label>
          }
        }
      </fieldset>
    </ReviewForm>
  </dialog.AlertDialog>
}
