// The first screen: where the carrier sells below cost, now or soon.
import icons { Icon }
import locale
import time { Date }
import extra/data_table { DataTable }
import ../findings { Finding, Summary, summarize }
import ../parts/layout { Layout }
import ../parts/links
import ../parts/numbers { Dialed, Matched }
import ../parts/wording { dollars, relative, short_date, span_text }
import ../range_row { RangeRow }
import ../state

// The little calendar in each row shows this many days.
const days_drawn = 60

pub view LossReport() at "/" in Layout {
  live summary = summarize(state.findings, state.today)

  <title>"Losses · Rate Deck Register"</title>
  <header>
    <hgroup>
      <h1>"Where you sell below cost"</h1>
      <p>
        "Each customer's price against the cheapest of its suppliers', from {locale.date(state.today)} on."
      </p>
    </hgroup>
    if @summary.deepest is some(deepest) {
      <a class="button primary" href="/proposals?customer={deepest.customer_id}">
        "Propose new rates"
      </a>
    }
  </header>
  if not state.unrouted.is_empty() {
    count = Set.of(state.unrouted.map(it => (it.customer_id, it.prefix))).size
    <div class="alert warning unrouted-count">
      <a href="#unrouted">
        "{count.with_noun("range is", "ranges are")} sold with no route, now or soon."
      </a>
    </div>
  }
  if @summary.deepest is some(deepest) {
    <div class="overview">
      <Spotlight finding={deepest}/>
      <Figures summary={@summary}/>
    </div>
    <LossTable/>
  } else if not state.unrouted.is_empty() {
    <p class="muted">"Nothing that has a route is sold below cost."</p>
  } else if not can_compare() {
    <div class="empty">
      <Icon name={icons.library}/>
      <h2>"There's nothing to compare yet"</h2>
      <p>"Add a supplier and a customer, and give each some rates."</p>
      <a class="button primary" href="/lists">"Go to the rate lists"</a>
    </div>
  } else {
    <div class="empty">
      <Icon name={icons.circle_check}/>
      <h2>"Nothing is sold below cost"</h2>
      <p>"That holds today, and after every change that's scheduled."</p>
    </div>
  }
  if not state.unrouted.is_empty() { <UnroutedTable/> }
}

fn can_compare() -> Bool {
  state.register.suppliers.any(it => not it.deck.listings.is_empty())
    and state.register.customers.any(it => not it.deck.listings.is_empty())
}

view Spotlight(finding: Finding) {
  <article class="spotlight dark" aria-label="Deepest loss">
    <header>
      <small>
        "Deepest loss "
        {
          if finding.from == state.today {
            "today"
          } else {
            "to come, {relative(finding.from, state.today)}"
          }
        }
      </small>
      <h2>{finding.destination}</h2>
      <a href={overlay_of(finding.range_row())}>
        "See it in the overlay" <Icon name={icons.arrow_right}/>
      </a>
      if finding.cost_prefix.size > finding.sell_prefix.size {
        <p>
          "The broad selling price for "
          <Dialed number={finding.sell_prefix}/>
          " hides the dearer "
          <Dialed number={finding.cost_prefix}/>
          " inside it."
        </p>
      }
    </header>
    <ul>
      <li>
        <span>"{finding.customer} pays"</span>
        <Matched number={finding.example} prefix={finding.sell_prefix}/>
        <b class="digits">{dollars(finding.sell)}</b>
      </li>
      <li class="cost">
        <span>"{finding.supplier} charges"</span>
        <Matched number={finding.example} prefix={finding.cost_prefix}/>
        <b class="digits">{dollars(finding.cost)}</b>
      </li>
      <li class="total">
        <span>"Lost on every minute"</span>
        <b class="digits">{dollars(finding.loss)}</b>
      </li>
    </ul>
  </article>
}

view Figures(summary: Summary) {
  <dl class="figures">
    <div>
      <dt>"Losing now"</dt>
      <dd class.danger={summary.now > 0}>{summary.now.with_noun("range", "ranges")}</dd>
    </div>
    <div>
      <dt>"Losing soon"</dt>
      <dd class.warning={summary.soon > 0}>{summary.soon.with_noun("range", "ranges")}</dd>
    </div>
    <div class="deadline">
      <dt>"Next notice is due"</dt>
      if summary.most_urgent is some(finding) and finding.notice_by is some(day) {
        <dd>"{short_date(day, state.today)}, {relative(day, state.today)}"</dd>
        <dd class="muted">
          "Tell {finding.customer} by then to head off the loss on {finding.destination}."
        </dd>
      } else {
        <dd>"No deadline"</dd>
        <dd class="muted">"There's no coming loss that a notice could head off."</dd>
      }
    </div>
  </dl>
}

// Both tables begin with these.
const range_columns: List<data_table.Column> = [
  data_table.column("destination", "Range", also_shows: ["prefix"]),
  data_table.column("customer", "Customer", filter: true),
  data_table.column("from", "When"),
  data_table.column("example", "Example number", also_shows: ["dialed"]),
]

view RangeCell(row: RangeRow, field: Str) {
  match field {
    "destination" => <div>
      <a class="row-link" href={overlay_of(row)}><b>{row.destination}</b></a>
      <small><Dialed number={row.prefix}/></small>
    </div>
    "from" => <When from={row.from} until={row.until}/>
    "example" => <Matched number={row.example} prefix={row.prefix}/>
    else => "{row.customer}"
  }
}

const loss_columns = range_columns + [
  data_table.column("sell", "Sells at"),
  data_table.column("cost", "Costs", also_shows: ["supplier"]),
  data_table.column("loss", "Loss a minute"),
]

view LossTable() {
  live table = data_table.table(
    state.findings,
    finding => finding.id(),
    loss_columns,
    default_sort: "from,-loss",
  )

  <DataTable table={@table} label="Losses" class="two-line">
    view cell(finding, field) {
      match field {
        "sell" => <div>{dollars(finding.sell)}<small>"by {finding.sell_prefix}"</small></div>
        "cost" => <div>
          {dollars(finding.cost)}<small>"{finding.supplier}, by {finding.cost_prefix}"</small>
        </div>
        "loss" => <b class="danger">{dollars(finding.loss)}</b>
        else => <RangeCell row={finding.range_row()} field={field}/>
      }
    }
  </DataTable>
}

view UnroutedTable() {
  live table =
    data_table.table(state.unrouted, row => row.id(), range_columns, default_sort: "from")

  <section id="unrouted">
    <hgroup>
      <h2>"Sold with no route"</h2>
      <p>
        "None of the customer's suppliers carries these calls, so they have no cost and aren't counted as losses."
      </p>
    </hgroup>
    <DataTable table={@table} label="Sold with no route" class="two-line">
      view cell(row, field) { <RangeCell row={row} field={field}/> }
    </DataTable>
  </section>
}

view When(from: Date, until: Date?) {
  start = min(time.days_between(state.today, from), days_drawn - 1)
  end = min(until.map(day => time.days_between(state.today, day)) else days_drawn, days_drawn)

  <div>
    {span_text(from, until, state.today)}
    <span class="calendar" class.soon={start > 0} title="The next {days_drawn} days">
      <span
        style.left="{start * 100 / days_drawn}%"
        style.right="{100 - end * 100 / days_drawn}%"
      ></span>
    </span>
  </div>
}

fn overlay_of(row: RangeRow) -> Href { links.to_overlay(row.customer_id, row.prefix, row.from) }
