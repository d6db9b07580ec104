// How the page writes prices and dates.
import locale
import time { Date }
import ../rules/history { Change, Charge }
import ../rules/prices { Amount }
import ../rules/quotes { Quote }

pub fn dollars(amount: Amount) -> Text {
  "{if amount < 0 { "−" } else { "" }}${prices.text(amount.abs())}"
}

pub fn charge_text(charge: Charge) -> Text {
  charge.price().map(price => dollars(price)) else "Blocked"
}

pub fn change_text(change: Change) -> Text {
  change.charge.map(charge => charge_text(charge)) else "Deleted"
}

// Leaves out the year if it's this one.
pub fn short_date(day: Date, today: Date) -> Text {
  if day.year == today.year { locale.date(day, style: :month_and_day) } else { locale.date(day) }
}

pub fn relative(day: Date, today: Date) -> Text {
  match time.days_between(today, day) {
    0 => "today"
    1 => "tomorrow"
    -1 => "yesterday"
    ahead if ahead > 0 => "in {ahead} days"
    ago => "{-ago} days ago"
  }
}

// `until` is the day after the last, and people expect to read the last day itself.
pub fn span_text(from: Date, until: Date?, today: Date) -> Text {
  start = if from == today { "Now" } else { short_date(from, today) }
  last = until?.plus_days(-1) else return if from == today { "From today" } else { "From {start}" }
  if last > from { return "{start} to {short_date(last, today)}" }
  if from == today { "Today only" } else { "{start} only" }
}

pub fn margin_text(quote: Quote) -> Text {
  if quote.sell is none { return "not sold" }
  margin = quote.margin() else return "no supplier carries it"
  if margin < 0 { "loses {dollars(-margin)}" } else { "earns {dollars(margin)}" }
}
