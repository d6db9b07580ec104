// Prices are exact decimals, in dollars for a minute. No price is ever held in a float.

pub type Amount = Decimal(6)

const highest: Amount = 1_000_000

// The upper limit is far above any real rate, and keeps a marked-up price from overflowing.
pub type Price = Amount where 0 <= it <= highest, "must be from 0 to 1,000,000"

pub type Markup = Int where 0 <= it <= 1000, "must be from 0 to 1000"

// Adds a percentage to a cost, and rounds up to four places.
pub fn marked_up(cost: Price, percent: Markup) -> Price {
  claim result >= cost
  claim result.units % 100 == 0  // Its fifth and sixth places are zero.
  claim result == highest or result.units * 100 >= cost.units * (100 + percent)
  claim result.units * 100 < cost.units * (100 + percent) + 10_000

  ten_thousandths = (cost.units * (100 + percent)).ceil_div(10_000)
  Price(Amount.units(min(ten_thousandths * 100, highest.units)))
}

// Reads a price such as "0.0125" or "$0.0125". One with over six places is refused, not rounded.
pub fn read(text: Str) -> Price? {
  trimmed = text.trim()
  Price.of(try Amount.read(trimmed.strip_prefix("$") else trimmed))
}

// Writes the trade's usual four places, and the fifth and sixth only if they aren't zero.
pub fn text(amount: Amount) -> Text {
  full = amount.text()
  full.strip_suffix("00") else full.strip_suffix("0") else full
}

// Writes a difference between two prices, with its sign.
pub fn signed_text(amount: Amount) -> Text {
  sign = if amount < 0 { "−" } else if amount > 0 { "+" } else { "" }
  "{sign}{text(amount.abs())}"
}
