// One customer's list laid over its suppliers', for one country and one day.
import time { Date }
import extra/data_table/pagination { Pagination }
import ../overlay { area_name, area_of }
import ../findings { summarize }
import ../parts/call_trace { CallTrace, Outlook }
import ../parts/layout { Layout }
import ../parts/numbers { Dialed }
import ../parts/overlay_chart { OverlayChart }
import ../parts/wording { short_date }
import ../rules/customers { Customer }
import ../rules/digits { Digits }
import ../rules/ranges
import ../state

const columns_per_page = 13
const most_day_buttons = 6

// With nothing in its address, it opens on the deepest loss.
pub view OverlayScreen(
  edit customer: Int? = none,
  edit range: Text = "",
  edit day: Date? = none,
) at "/overlay" in Layout {
  live deepest = summarize(
    state.findings.filter(it => @customer is none or it.customer_id == @customer),
    state.today,
  ).deepest
  live shown = state.register.customer(@customer else @deepest?.customer_id else 0)
    else state.register.customers.first()

  <title>"Overlay · Rate Deck Register"</title>
  <header>
    <hgroup>
      <h1>"Overlay"</h1>
      <p>
        "Every list divides a country in its own way. Each column is a range that none of them splits."
      </p>
    </hgroup>
  </header>
  if @shown is some(buyer) {
    <Workbench
      customer={buyer}
      wanted={digits.read(@range) else @deepest?.prefix}
      day={@day else state.today}
      on.move={(@customer, @range) = (some(value.0), value.1)}
      on.day={@day = value}
    />
  } else {
    <p class="empty">
      "Add a customer and a supplier, and their lists will be laid over each other here."
    </p>
  }
}

// `on.move` gives a customer's id and a prefix.
view Workbench(
  customer: Customer,
  wanted: Digits?,
  day: Date,
  on.move: (Int, Digits),
  on.day: Date?,
) {
  live suppliers = state.register.suppliers_of(customer)
  live listed = ranges.listed_in(customer.deck, @suppliers)
  live areas = overlay.areas(@listed)
  live prefix = wanted else @areas.first() else Digits("1")
  live area = area_of(@prefix)
  live all = ranges.within([@area], @listed)
  live position = overlay.position_of(@prefix, @all)
  live page = @position / columns_per_page
  live first = @page * columns_per_page
  live columns = overlay.columns(@all, @first, columns_per_page, customer.deck, @suppliers, day)
  live selected = @columns.get(@position % columns_per_page)

  <div class="controls">
    <label>
      "Customer"
      <select value={customer.id} on.change={on.move((value, @prefix))}>
        for choice in state.register.customers { <option value={choice.id}>{choice.name}</option> }
      </select>
    </label>
    <AreaPicker
      customer_id={customer.id}
      areas={@areas}
      area={@area}
      on.pick={on.move((customer.id, value))}
    />
    <DayPicker
      day={day}
      changes={overlay.change_days(@area, customer.deck, @suppliers, state.today)}
      on.pick={on.day(value)}
    />
  </div>
  if @all.size > columns_per_page {
    <div class="row">
      <span class="muted" role="status">
        "Ranges {@first + 1} to {@first + @columns.size} of {@all.size}"
      </span>
      <Pagination
        class="end"
        label="Pages of ranges"
        page={@page + 1}
        page_count={@all.size.ceil_div(columns_per_page)}
        on.change={on.move((customer.id, @all[(value - 1) * columns_per_page].prefix))}
      />
    </div>
  }
  <OverlayChart
    columns={@columns}
    customer={customer}
    suppliers={@suppliers}
    day={day}
    selected={@selected?.range.prefix}
    on.select={on.move((customer.id, value))}
  />
  if @selected is some(column) {
    <RangeDetail column={column} customer={customer} day={day}/>
  }
}

view RangeDetail(column: overlay.Column, customer: Customer, day: Date) {
  <div class="two-panels">
    <article class="card panel">
      <header>
        <h2>
          "{column.destination} " <span class="muted"><Dialed number={column.range.prefix}/></span>
        </h2>
        <span class="muted">"An example call on {short_date(day, state.today)}"</span>
      </header>
      <CallTrace number={column.range.example} day={day} customers={[customer]}/>
    </article>
    <article class="card panel">
      <header><h2>"What's scheduled"</h2></header>
      <Outlook number={column.range.example} customer={customer}/>
    </article>
  </div>
}

// Picking a country goes to its first losing range, if it has one.
view AreaPicker(customer_id: Int, areas: [Digits], area: Digits, on.pick: Digits) {
  live first_losses = Map.of(
    state.findings.filter(it => it.customer_id == customer_id).reversed(),
    it => (area_of(it.prefix), it.prefix),
  )

  <label>
    "Country"
    <select value={area} on.change={on.pick(@first_losses.get(value) else value)}>
      for choice in if areas.has(area) { areas.list() } else { [area] + areas } {
        <option value={choice}>
          "{area_name(choice)} +{choice}{if @first_losses.has(choice) { " · has losses" } else { "" }}"
        </option>
      }
    </select>
  </label>
}

// `on.pick` gives none for today.
view DayPicker(day: Date, changes: [Date], on.pick: Date?) {
  <label>"On" <input type="date" value={day} on.change={on.pick(value)}/></label>
  <div class="segmented" role="group" aria-label="Days on which a rate changes">
    <button aria-pressed={day == state.today} on.click={on.pick(none)}>"Today"</button>
    for change in changes[..min(changes.size, most_day_buttons)] key "{change}" {
      <button aria-pressed={day == change} on.click={on.pick(change)}>
        {short_date(change, state.today)}
      </button>
    }
  </div>
}
