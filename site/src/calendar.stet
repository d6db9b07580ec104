// Today's date, on this device's clock.
import locale
import time { Date }
import ./undo_history

pub var today = local_today()

pub fn local_today() -> Date {
  now = Clock.now()
  locale.local_date(now) else time.date(now)
}

// Redo could bring back yesterday's notice with a day too few to run, so the history ends at
// midnight too.
pub fn read_the_date() {
  day = local_today()
  if day == @today { return }
  @today = day
  undo_history.clear()
}

task follow_the_date {
  loop {
    await sleep(1m)
    read_the_date()
  }
}
