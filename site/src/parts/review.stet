// The lower half of every form that edits a deck: what the edits would do, and the buttons.
import time { Date }
import ../rules/edits { Edit }
import ../rules/deck { Match }
import ../rules/impact { Harm, Impact, assess }
import ../rules/prices { Price }
import ../rules/shifts { Shift }
import ../state
import ./numbers { Dialed }
import ./wording { charge_text, dollars, short_date, span_text }

const most_listed = 4

// `children` are the form's fields, and `changes` is empty until they make sense. Until then, a
// press of the button shows `missing`. `on.postpone` gives the first day that the notice allows.
pub view ReviewForm(
  id: Int,
  changes: [Edit],
  missing: Str,
  button: Str,
  is_destructive: Bool = false,
  can_postpone: Bool = true,
  children: view(),
  on.postpone: Date,
  on.close,
) {
  var was_told = false
  var problem: Text? = none

  live impact = assess(state.register, id, changes, state.today)

  fn save() {
    if changes.is_empty() {
      @problem = missing
      return
    }

    state.revise(id, changes, @was_told and @impact.early is not none) catch refusal {
      @problem = refusal.message()
      return
    }

    on.close()
  }

  <form on.submit={save()} on.input={@problem = none}>
    children()
    if not changes.is_empty() { <Shifts shifts={@impact.shifts}/> }
    <Opened impact={@impact}/>
    if @impact.early is some(shift) and state.register.customer(id) is some(customer) {
      first_allowed = customer.terms.first_allowed(state.today)
      <div class="alert warning notice-check">
        <p>
          "This raises the price of " <Dialed number={shift.range.example}/>
          " on {short_date(shift.span.from, state.today)}, but a notice given today wouldn't end until {short_date(first_allowed, state.today)}."
        </p>
        <div class="row">
          if can_postpone {
            <button type="button" class="small" on.click={on.postpone(first_allowed)}>
              "Move it to {short_date(first_allowed, state.today)}"
            </button>
          }
          <label>
            <input type="checkbox" checked={edit @was_told}/>"They've already had their notice"
          </label>
        </div>
      </div>
    }
    if @problem is some(message) { <p class="alert danger" role="alert">{message}</p> }
    <footer>
      <button type="button" on.click={on.close()}>"Cancel"</button>
      <button
        class={if is_destructive { "danger" } else { "primary" }}
        disabled={@impact.early is not none and not @was_told}
      >
        {button}
      </button>
    </footer>
  </form>
}

view Shifts(shifts: [Shift]) {
  <div class="shifts">
    <h3>"What changes"</h3>
    if shifts.is_empty() { <p class="muted">"No number's rate changes."</p> }
    <ul>
      for at, shift in shifts[..min(shifts.size, most_listed)] key at {
        <li>
          <span>
            <Dialed number={shift.range.prefix}/>
            <small>{span_text(shift.span.from, shift.span.until, state.today)}</small>
          </span>
          <MatchCell matched={shift.before} last_price={shift.last_price}/>
          <span class="muted">"→"</span>
          <MatchCell matched={shift.after}/>
        </li>
      }
    </ul>
    if shifts.size > most_listed {
      <p class="muted">
        "And {(shifts.size - most_listed).with_commas()} more. Increases in all: {shifts.count(it => it.is_increase()).with_commas()}."
      </p>
    }
  </div>
}

view MatchCell(matched: Match?, last_price: Price? = none) {
  <span>
    if matched is some(found) {
      <b>{charge_text(found.charge)}</b><small>"by {found.prefix}"</small>
    } else {
      <b>"No rate"</b>
    }
    if matched?.charge.price() is none and last_price is some(price) {
      <small>"last {dollars(price)}"</small>
    }
  </span>
}

pub view Opened(impact: Impact) {
  if not impact.new_losses.is_empty() {
    <Harms class="alert danger new-losses" harms={impact.new_losses}>
      "This opens or deepens {impact.new_losses.size.with_noun("loss", "losses")}"
    </Harms>
  }
  if not impact.new_unrouted.is_empty() {
    count = Set.of(impact.new_unrouted.map(it => (it.customer, it.range.prefix))).size
    <Harms class="alert warning new-unrouted" harms={impact.new_unrouted}>
      "This leaves {count.with_noun("range", "ranges")} sold with no route"
    </Harms>
  }
}

// `children` are the heading.
view Harms(harms: [Harm], children: view(), ...div) {
  <div ...>
    <b>children()</b>
    <ul>
      for at, harm in harms[..min(harms.size, most_listed)] key at {
        <li>
          "{span_text(harm.span.from, harm.span.until, state.today)}, {harm.customer} "
          match harm.kind {
            :loss(sell, cost) => {
              "pays {dollars(sell)} for " <Dialed number={harm.range.example}/>
              ", which costs {dollars(cost)}."
            }
            :unrouted => {
              "buys " <Dialed number={harm.range.example}/>
              ", which none of its suppliers carries."
            }
          }
        </li>
      }
    </ul>
    if harms.size > most_listed { <span>"The Losses screen will list the rest."</span> }
  </div>
}
