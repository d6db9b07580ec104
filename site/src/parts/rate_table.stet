// One deck's prefixes, with what each costs today and what it would fall back to.
import fields
import icons { Icon }
import time { Date }
import extra/data_table { DataTable }
import ../rules/countries
import ../rules/deck { Deck }
import ../rules/digits { Digits }
import ../rules/history { Charge }
import ../rules/prices { Price }
import ../state
import ./numbers { Dialed }
import ./wording { dollars, short_date }

table Status | label: Str {
  in_force   | "In force"
  changing   | "Changing"
  blocked    | "Blocked"
  coming     | "Not started"
  deleted    | "Deleted"
}

data Row {
  prefix: Digits,
  // The prefix as it's shown, for the search.
  dialed: Text,
  // The table sorts digits by their value, which is dialing order once they're all the same length.
  padded: Text,
  destination: Text,
  status: Status,
  price: Price?,
  since: Date?,
  next_from: Date?,
  next_price: Price?,
  is_next_blocked: Bool,
  fallback_prefix: Digits?,
  fallback_price: Price?,
}

Row is fields.Fields

fn rows_of(deck: Deck, today: Date) -> List<Row> {
  var rows = List<Row>()
  for prefix in deck.listings.keys().sorted() {
    listing = deck.listings[prefix]
    current = listing.history.change_on(today)
    next = listing.history.next_new_charge(today)
    charge = listing.history.charge_on(today)
    fallback = deck.fallback(prefix, today)
    rows.push(Row {
      prefix,
      dialed: countries.dialed(prefix),
      padded: prefix.pad_end(digits.max_size, fill: '0'),
      destination: listing.destination,
      status: status_of(charge, next is not none),
      price: charge?.price(),
      since: current?.from,
      next_from: next?.from,
      next_price: next?.price(),
      is_next_blocked: next is some(change) and change.charge == :blocked,
      fallback_prefix: fallback?.prefix,
      fallback_price: fallback?.charge.price(),
    })
  }

  rows
}

table status_of(charge: Charge?, has_next: Bool) -> Status {
  some(:priced(_)) | false => :in_force
  some(:priced(_)) | true  => :changing
  some(:blocked)   | _     => :blocked
  none             | true  => :coming
  none             | false => :deleted
}

const columns = [
  data_table.column("padded", "Prefix", searchable: false, also_shows: ["prefix", "dialed"]),
  data_table.column("destination", "Destination"),
  data_table.column(
    "status",
    "Status",
    options: Status.all.map(it => data_table.FilterOption { value: it.name, label: it.label }),
    searchable: false,
  ),
  data_table.column("price", "Price today", searchable: false),
  data_table.column("next_price", "Next price", searchable: false),
  data_table.column("fallback_price", "Falls back to", searchable: false),
  data_table.actions_column("Change or delete", width: 120),
]

pub view RateTable(deck: Deck, on.change: Digits, on.history: Digits, on.delete: Digits) {
  live table =
    data_table.table(rows_of(deck, state.today), row => row.prefix, columns, default_sort: "padded")

  <DataTable table={@table} label="Rates" class="two-line" empty="There are no rates yet.">
    view cell(row, field) {
      match field {
        "padded" => <b><Dialed number={row.prefix}/></b>
        "destination" => "{row.destination}"
        "status" => <span
          class="status"
          class.success={row.status == :in_force}
          class.danger={row.status == :blocked}
          class.warning={row.status is :changing | :coming}
        >
          {row.status.label}
        </span>
        "price" => <Dated
          price={row.price}
          is_blocked={row.status == :blocked}
          word="since"
          day={row.since}
        />
        "next_price" => <Dated
          price={row.next_price}
          is_blocked={row.is_next_blocked}
          word="from"
          day={row.next_from}
        />
        "actions" => <div class="actions">
          <RowButton label="Change {row.prefix}" on.click={on.change(row.prefix)}>
            <Icon name={icons.pencil}/>
          </RowButton>
          <RowButton label="History of {row.prefix}" on.click={on.history(row.prefix)}>
            <Icon name={icons.calendar_clock}/>
          </RowButton>
          <RowButton
            label="Delete {row.prefix}"
            disabled={row.status == :deleted}
            on.click={on.delete(row.prefix)}
          >
            <Icon name={icons.trash}/>
          </RowButton>
        </div>
        else => if row.fallback_prefix is some(prefix) {
          <div>
            {row.fallback_price.map(price => dollars(price)) else "Blocked"}
            <small>"by {prefix}"</small>
          </div>
        } else {
          <span class="muted">"No rate"</span>
        }
      }
    }
  </DataTable>
}

view RowButton(label: Str, children: view(), ...button) {
  <button class="ghost icon small" aria-label={label} data-tip={label} ...>children()</button>
}

view Dated(price: Price?, is_blocked: Bool, word: Str, day: Date?) {
  if day is some(from) {
    <div>
      {price.map(amount => dollars(amount)) else if is_blocked { "Blocked" } else { "Deleted" }}
      <small>"{word} {short_date(from, state.today)}"</small>
    </div>
  } else {
    <span class="muted">"–"</span>
  }
}
