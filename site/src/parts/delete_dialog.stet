// Deletes a prefix from some day on, and first shows what its numbers would fall back to.
import time { Date }
import widgets/dialog
import ../rules/countries
import ../rules/deck { Deck }
import ../rules/digits { Digits }
import ../rules/edits { Edit }
import ../state
import ./numbers { Dialed }
import ./review { ReviewForm }
import ./wording { charge_text, short_date }

const most_named = 6

pub view DeleteDialog(id: Int, deck: Deck, prefix: Digits, on.close) {
  var from: Date? = state.today

  live changes: List<Edit> = if @from is some(day) { [:delete(prefix, day)] } else { [] }

  title = "Delete {countries.dialed(prefix)}"

  <dialog.AlertDialog class="roomy" aria-label={title} on.close={on.close()}>
    <ReviewForm
      id={id}
      changes={@changes}
      missing="Give the day that it's deleted from."
      button="Delete prefix"
      is_destructive={true}
      on.postpone={@from = value}
      on.close={on.close()}
    >
      <h2>{title}</h2>
      <div class="fields"><label>"From" <input type="date" value={edit @from}/></label></div>
      if @from is some(day) { <Fallback deck={deck} prefix={prefix} day={day}/> }
    </ReviewForm>
  </dialog.AlertDialog>
}

// The ladder has the prefix and each broader one in force, narrowest first.
view Fallback(deck: Deck, prefix: Digits, day: Date) {
  fallback = deck.fallback(prefix, day)
  narrower = deck.listings.keys()
    .filter(other => {
      other != prefix and other.starts_with(prefix) and deck.charge_of(other, day) is not none
    })
    .sorted()
  later = deck.listings.get(prefix)?.history.changes.filter(it => it.from > day) else []
  dropped = [
    (later.count(it => it.charge is some(:priced(_))), "later price"),
    (later.count(it => it.charge == :blocked), "later block"),
  ].filter_map(((count, noun)) => if count > 0 { count.with_noun(noun, "{noun}s") } else { none })

  <ol class="ladder" aria-label="What it falls back to on {short_date(day, state.today)}">
    <Rung deck={deck} prefix={prefix} day={day} class="going">
      <span class="badge danger">"deleted"</span>
    </Rung>
    for size in reverse 1..prefix.size if deck.charge_of(prefix[..size], day) is not none {
      <Rung
        deck={deck}
        prefix={prefix[..size]}
        day={day}
        class.taking={fallback?.prefix.size == size}
      >
        if fallback?.prefix.size == size { <span class="badge primary">"takes over"</span> }
      </Rung>
    }
    if fallback is none {
      <li class="nothing">"No broader prefix is in force, so these numbers will have no rate."</li>
    }
  </ol>
  if not narrower.is_empty() {
    <p class="muted">
      "Narrower prefixes keep their own rates: {narrower[..min(narrower.size, most_named)].join(", ")}"
      if narrower.size > most_named { " and {narrower.size - most_named} more." } else { "." }
    </p>
  }
  if not dropped.is_empty() {
    <p class="muted">"This also cancels {dropped.join(" and ")} for it."</p>
  }
}

view Rung(deck: Deck, prefix: Digits, day: Date, children: view(), ...li) {
  <li ...>
    <b><Dialed number={prefix}/></b>
    <span class="name">{deck.listings.get(prefix)?.destination else ""}</span>
    children()
    <b>{deck.charge_of(prefix, day).map(charge => charge_text(charge)) else "–"}</b>
  </li>
}
