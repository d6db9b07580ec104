// The overlay's drawing. Each column is a range, with its cost as a bar and its selling price as a
// line. Under that, each list has a lane that shows how it divides the same numbers.
import time { Date }
import ../overlay { Column, Scale }
import ../rules/countries
import ../rules/customers { Customer }
import ../rules/deck { Deck }
import ../rules/digits { Digits }
import ../rules/prices
import ../rules/routing { Supplier }
import ./wording { margin_text }

// In pixels, as overlay_chart.css has it.
const narrowest_column = 72

pub view OverlayChart(
  columns: [Column],
  customer: Customer,
  suppliers: [Supplier],
  day: Date,
  selected: Digits?,
  on.select: Digits,
) {
  live scale = Scale.fitting(columns)

  // On a narrow screen, a new set of columns opens at the chosen one.
  task reveal_selected {
    restart on columns.first()?.range.prefix

    place = columns.find_where(column => column.range.prefix == selected) else 0
    Window.scroll("overlay", max(place - 1, 0) * narrowest_column, 0)
  }

  <div id="overlay" class="scroller">
    <div class="overlay" style.--columns="{columns.size}">
      <div class="axis" aria-hidden="true">
        <div>
          for price in @scale.marks() key price.units {
            <span style.bottom="{@scale.height(price)}%">
              "${price.text().without_trailing_zeros()}"
            </span>
          }
        </div>
      </div>
      <div class="plot" style.--decades="{@scale.high - @scale.low}">
        for column in columns key column.range.prefix {
          <Bar
            column={column}
            scale={@scale}
            is_selected={column.range.prefix == selected}
            on.click={on.select(column.range.prefix)}
          />
        }
      </div>
      <Lane
        name={customer.name}
        deck={customer.deck}
        columns={columns}
        day={day}
        is_selling={true}
      />
      for supplier in suppliers {
        <Lane
          name={supplier.name}
          deck={supplier.deck}
          columns={columns}
          day={day}
          is_selling={false}
        />
      }
    </div>
  </div>
  <ul class="legend">
    <li><i class="key-sell"></i>"Selling price"</li>
    <li><i class="key-cost"></i>"Cheapest cost"</li>
    <li><i class="key-gain"></i>"Margin"</li>
    <li><i class="key-loss"></i>"Loss"</li>
    <li><i class="key-route"></i>"Carries the call"</li>
    <li class="end">"Dollars a minute, on a log scale"</li>
  </ul>
}

view Bar(column: Column, scale: Scale, is_selected: Bool, on.click) {
  quote = column.quote
  sell = quote.sell.map(rate => scale.height(rate.price))
  cost = quote.route.map(route => scale.height(route.rate.price))
  name = "{countries.dialed(column.range.prefix)} {column.destination}"

  <button
    class="plain column"
    class.losing={quote.is_loss()}
    aria-pressed={is_selected}
    aria-label="{name}: {margin_text(quote)}"
    title={name}
    on.click={on.click()}
  >
    <span class="bars">
      if cost is some(top) { <span class="cost" style.height="{top}%"></span> }
      if sell is some(level) and cost is some(top) {
        <span
          class="gap"
          style.bottom="{min(level, top)}%"
          style.height="{(level - top).abs()}%"
        ></span>
      }
      if sell is some(level) { <span class="sell" style.bottom="{level}%"></span> }
      <span class="margin" style.bottom="{max(sell else 0, cost else 0)}%">
        {
          quote.margin().map(margin => prices.signed_text(margin))
            else if sell is none { "not sold" } else { "no route" }
        }
      </span>
    </span>
    <span class="prefix">
      <span class="digits">{column.range.prefix}</span>
      <small>
        if column.is_rest { "the rest" }
      </small>
    </span>
  </button>
}

view Lane(name: Str, deck: Deck, columns: [Column], day: Date, is_selling: Bool) {
  <div class="lane-name" class.selling={is_selling}>
    <b>{name}</b>
    <small>
      if is_selling { "pays you" } else { "charges you" }
    </small>
  </div>
  <div class="lane" class.selling={is_selling} role="group" aria-label={name}>
    for segment in overlay.segments(deck, columns, day) {
      price = segment.matched.charge.price().map(amount => prices.text(amount))
      <div
        class="block"
        class.blocked={price is none}
        title="{segment.matched.prefix} {price.map(amount => "at {amount}") else "is blocked"}"
        style.grid-column="{segment.start + 1} / span {segment.width}"
      >
        <small class="digits">{segment.matched.prefix}</small>
        <span>{price else "Blocked"}</span>
      </div>
    }
    for at, column in columns key at {
      if not is_selling and column.quote.route?.supplier == name {
        <i
          class="route"
          class.losing={column.quote.is_loss()}
          style.grid-column="{at + 1}"
          data-range={column.range.prefix}
        ></i>
      }
    }
  </div>
}
