// The notices that a customer has been given, ready to send as a letter or a file.
import browser
import icons { Icon }
import locale
import widgets/toasts
import ../rules/countries
import ../rules/customers { Customer, Notice }
import ../rules/sheets
import ../state
import ./wording { charge_text, short_date }

pub view NoticeList(customer: Customer) {
  <section>
    <h2>"Notices given"</h2>
    for at, notice in customer.notices.reversed() key customer.notices.size - at {
      text = letter(customer.name, notice)
      <details class="card notice" open={at == 0 and notice.given_on == state.today}>
        <summary>
          "{short_date(notice.given_on, state.today)}: {notice.lines.size.with_noun("line", "lines")}"
        </summary>
        <pre>{text}</pre>
        <div class="row">
          <button on.click={copy_letter(text)}><Icon name={icons.clipboard}/>"Copy letter"</button>
          <button on.click={download(customer.name, notice)}>
            <Icon name={icons.download}/>"Download CSV"
          </button>
          <span class="muted">
            "This page sends nothing. The dates hold only if you send it on the day that it's dated."
          </span>
        </div>
      </details>
    }
  </section>
}

fn letter(name: Str, notice: Notice) -> Text {
  var text = "Rate notice for {name}, {locale.date(notice.given_on, style: :long)}\n\n"
  text.add(
    "These rates, in dollars a minute, take effect on the dates shown. The longest matching prefix decides a call's rate.\n"
  )
  if notice.lines.any(line => line.charge == :blocked) {
    text.add("Blocks start on their own dates, without notice. A blocked call isn't carried.\n")
  }

  for line in notice.lines {
    price = line.charge.map(charge => charge_text(charge)) else "deleted"
    text.add(
      "\n{line.from}  {countries.dialed(line.prefix).pad_end(12)}  {price.pad_end(9)}  {line.destination}"
    )
  }

  text
}

action copy_letter(text: Text) {
  skip if running

  if await Clipboard.write(text) {
    toasts.show("The letter was copied.", kind: :success)
  } else {
    toasts.show(
      "This browser wouldn't copy it. Select the letter, and copy it by hand.",
      kind: :error,
    )
  }
}

fn download(name: Str, notice: Notice) {
  Files.download(File([sheets.write(notice.lines)], "{name} notice {notice.given_on}.csv"))
}
