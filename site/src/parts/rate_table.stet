// One deck's prefixes, with what each costs today and what it would fall back to.
import fields
import icons { Icon }
import time { Date }
import extra/data_table { DataTable }
import ../rules/countries
import ../rules/deck { Deck, Match }
import ../rules/digits { Digits }
import ../rules/history { Change, Charge }
import ../rules/prices { Price }
import ../state
import ./numbers { Dialed }
import ./wording { change_text, charge_text, short_date }

table Status | label: Str {
  in_force   | "In force"
  changing   | "Changing"
  blocked    | "Blocked"
  coming     | "Not started"
  deleted    | "Deleted"
}

data Row {
  prefix: Digits,
  // The prefix as it's shown, for the search.
  dialed: Text,
  // The table sorts digits by their value, which is dialing order once they're all the same length.
  padded: Text,
  destination: Text,
  status: Status,
  current: Change?,
  next: Change?,
  fallback: Match?,
  // The table can't sort by what's inside a charge, so these are just for that.
  price: Price?,
  next_price: Price?,
  fallback_price: Price?,
}

Row is fields.Fields {
  skip current
  skip next
  skip fallback
}

fn rows_of(deck: Deck, today: Date) -> List<Row> {
  var rows = List<Row>()
  for prefix in deck.listings.keys().sorted() {
    listing = deck.listings[prefix]
    current = listing.history.change_on(today)
    next = listing.history.next_new_charge(today)
    fallback = deck.fallback(prefix, today)
    rows.push(Row {
      prefix,
      dialed: countries.dialed(prefix),
      padded: prefix.pad_end(digits.max_size, fill: '0'),
      destination: listing.destination,
      status: status_of(current?.charge, next is not none),
      current,
      next,
      fallback,
      price: current?.price(),
      next_price: next?.price(),
      fallback_price: fallback?.charge.price(),
    })
  }

  rows
}

table status_of(charge: Charge?, has_next: Bool) -> Status {
  some(:priced(_)) | false => :in_force
  some(:priced(_)) | true  => :changing
  some(:blocked)   | _     => :blocked
  none             | true  => :coming
  none             | false => :deleted
}

const columns = [
  data_table.column("padded", "Prefix", searchable: false, also_shows: ["prefix", "dialed"]),
  data_table.column("destination", "Destination"),
  data_table.column(
    "status",
    "Status",
    options: Status.all.map(it => data_table.FilterOption { value: it.name, label: it.label }),
    searchable: false,
  ),
  data_table.column("price", "Price today", searchable: false),
  data_table.column("next_price", "Next price", searchable: false),
  data_table.column("fallback_price", "Falls back to", searchable: false),
  data_table.actions_column("Change or delete", width: 120),
]

pub view RateTable(deck: Deck, on.change: Digits, on.history: Digits, on.delete: Digits) {
  live table =
    data_table.table(rows_of(deck, state.today), row => row.prefix, columns, default_sort: "padded")

  <DataTable table={@table} label="Rates" class="two-line" empty="There are no rates yet.">
    view cell(row, field) {
      match field {
        "padded" => <b><Dialed number={row.prefix}/></b>
        "destination" => "{row.destination}"
        "status" => <span
          class="status"
          class.success={row.status == :in_force}
          class.danger={row.status == :blocked}
          class.warning={row.status is :changing | :coming}
        >
          {row.status.label}
        </span>
        "price" => <Dated change={row.current} word="since"/>
        "next_price" => <Dated change={row.next} word="from"/>
        "actions" => <div class="actions">
          <RowButton label="Change {row.prefix}" on.click={on.change(row.prefix)}>
            <Icon name={icons.pencil}/>
          </RowButton>
          <RowButton label="History of {row.prefix}" on.click={on.history(row.prefix)}>
            <Icon name={icons.calendar_clock}/>
          </RowButton>
          <RowButton
            label="Delete {row.prefix}"
            disabled={row.status == :deleted}
            on.click={on.delete(row.prefix)}
          >
            <Icon name={icons.trash}/>
          </RowButton>
        </div>
        else => if row.fallback is some(broader) {
          <div>{charge_text(broader.charge)}<small>"by {broader.prefix}"</small></div>
        } else {
          <span class="muted">"No rate"</span>
        }
      }
    }
  </DataTable>
}

view RowButton(label: Str, children: view(), ...button) {
  <button class="ghost icon small" aria-label={label} data-tip={label} ...>children()</button>
}

view Dated(change: Change?, word: Str) {
  if change is some(entry) {
    <div>{change_text(entry)}<small>"{word} {short_date(entry.from, state.today)}"</small></div>
  } else {
    <span class="muted">"–"</span>
  }
}
