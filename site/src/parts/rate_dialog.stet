// Gives a prefix a price from some day on, or blocks it.
import time { Date }
import widgets/dialog
import ../rules/deck { Deck, Line }
import ../rules/digits { Digits }
import ../rules/edits { Edit }
import ../rules/history { Charge }
import ../rules/prefixes
import ../rules/prices
import ../state
import ./review { ReviewForm }

// With no `known` prefix, it adds one.
pub view RateDialog(id: Int, deck: Deck, known: Digits?, on.close) {
  var prefix: Text = known else ""
  var destination: Text = deck.listings.get(known else "")?.destination else ""
  var price =
    (deck.charge_of(known else "", state.today)?.price()).map(it => prices.text(it)) else ""
  var is_blocked = false
  var from: Date? = state.today

  live charge: Charge? = if @is_blocked {
    :blocked
  } else {
    prices.read(@price).map(it => :priced(it))
  }

  live changes: List<Edit> = match (prefixes.read(@prefix), @charge, @from) {
    (some(start), some(charge), some(day)) => [
      :put(Line { prefix: start, from: day, charge, destination: @destination.trim() }),
    ]
    else => []
  }

  live missing = if prefixes.read(@prefix) is none {
    prefixes.explain("A prefix has 1 to 15 digits, and begins with the country code.", @prefix)
  } else if @charge is none {
    "Give a price such as 0.0125, with at most six decimal places."
  } else {
    "Give the day that it starts."
  }

  title = if known is none { "New rate" } else { "Change a rate" }

  <dialog.AlertDialog class="roomy" aria-label={title} on.close={on.close()}>
    <ReviewForm
      id={id}
      changes={@changes}
      missing={@missing}
      button="Save rate"
      on.postpone={@from = value}
      on.close={on.close()}
    >
      <h2>{title}</h2>
      <div class="fields">
        <label>
          "Prefix"
          <input
            class="digits"
            type="tel"
            readonly={known is not none}
            autofocus={known is none}
            value={edit @prefix}
          />
        </label>
        <label>"Destination" <input value={edit @destination}/></label>
      </div>
      <div class="fields">
        <label>
          "Dollars a minute"
          <input
            inputmode="decimal"
            autofocus={known is not none}
            disabled={@is_blocked}
            value={edit @price}
          />
        </label>
        <label>"Starts on" <input type="date" value={edit @from}/></label>
      </div>
      <label><input type="checkbox" checked={edit @is_blocked}/>"Block this prefix"</label>
    </ReviewForm>
  </dialog.AlertDialog>
}
