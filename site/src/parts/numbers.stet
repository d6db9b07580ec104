import ../rules/countries

// A number, with the digits that a prefix matches marked.
pub view Matched(number: Str, prefix: Str) {
  written = countries.dialed(number)

  // A prefix may be shorter than the country code, so the gap after the code is counted here.
  gap = written.find(' ') else written.size
  end = if prefix.is_empty() {
    0
  } else if prefix.size < gap {
    prefix.size + 1
  } else {
    prefix.size + 2
  }

  <span class="digits">
    if end > 0 { <mark>{written[..end]}</mark> }
    {written[end..]}
  </span>
}

pub view Dialed(number: Str) {
  <span class="digits">{countries.dialed(number)}</span>
}
