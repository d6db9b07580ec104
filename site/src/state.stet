// The register, which is saved in the browser, and what follows from it.
import locale
import storage
import time { Date }
import ./findings { find_all }
import ./rules/deck { Line }
import ./sample { sample_register }

pub var today = local_today()

var first_sample = sample_register(local_today())
live store = storage.slot("register", @first_sample)

pub live register = @store.value
pub live findings = find_all(@register, @today)

fn local_today() -> Date {
  now = Clock.now()
  locale.local_date(now) else time.date(now)
}

// The date is read again first, in case the page has slept through a midnight.
pub fn give_notice(customer_id: Int, lines: [Line]) {
  @today = local_today()
  day = copy @today
  @store.change(it => it.give_notice(customer_id, lines, day))
}

task follow_the_date {
  loop {
    await sleep(1m)
    @today = local_today()
  }
}
