// The register, which is saved in the browser, and what follows from it. Other files change it only
// through the functions here, which may fail with a `Refusal`.
import locale
import storage
import time { Date }
import extra/undo
import ./findings { find_all }
import ./rules/customers { Terms }
import ./rules/deck { Line }
import ./rules/edits { Edit }
import ./rules/register { Refusal, Register }
import ./rules/routing { Choice }
import ./sample { sample_register }

const most_undo_steps = 30

// Whatever promises an Undo has to say how long it lasts.
pub const undo_limits: Text =
  "until midnight, a reload, a save in another tab or {most_undo_steps} more changes"

pub var today = local_today()

var first_sample = sample_register(local_today())
var history = undo.History<Register>.new(max_steps: most_undo_steps)

// Undo would erase another tab's work, so the history ends when one saves.
live store =
  storage.slot("register", @first_sample, shows_notice: false, on.outside_change: @history.clear())

pub live register = @store.value
live report = find_all(@register, @today)
pub live findings = @report.losses
pub live unrouted = @report.unrouted
pub live is_sample = @store.found is none
pub live is_unreadable = @store.is_unreadable
pub live has_save_failed = @store.has_failed
pub live can_undo = @history.can_undo()
pub live can_redo = @history.can_redo()

fn local_today() -> Date {
  now = Clock.now()
  locale.local_date(now) else time.date(now)
}

// Redo could bring back yesterday's notice with a day too few to run, so the history ends at
// midnight too.
pub fn read_the_date() {
  day = local_today()
  if day == @today { return }
  @today = day
  @history.clear()
}

task follow_the_date {
  loop {
    await sleep(1m)
    read_the_date()
  }
}

// The date is read again first, in case the page has slept through a midnight.
fn change<R: Owned>(make: pure fn(edit Register, Date) -> R fails Refusal) -> R {
  read_the_date()
  @store.read_again()
  before = copy @register
  day = copy @today
  answer = @store.change(it => make(edit it, day))
  if @register != before { @history.record(before) }
  answer
}

pub fn undo() {
  read_the_date()
  @store.read_again()
  var current = copy @register
  if @history.undo(edit current) { @store.set(current) }
}

pub fn redo() {
  read_the_date()
  @store.read_again()
  var current = copy @register
  if @history.redo(edit current) { @store.set(current) }
}

// Saves a customer if there are terms, and otherwise a supplier. It's new if there's no id.
pub fn save_party(id: Int?, name: Str, terms: Terms?) -> Int {
  change((it, _) => match terms {
    some(agreed) => it.save_customer(id, name, agreed)
    none => it.save_supplier(id, name)
  })
}

pub fn choose_suppliers(customer_id: Int, choice: Choice) {
  change((it, _) => it.choose_suppliers(customer_id, choice))
}

pub fn remove_party(id: Int) { change((it, _) => it.remove(id)) }

pub fn replace_register(fresh: Register) { change((it, _) => it = copy fresh) }

pub fn forget_the_past() { change((it, day) => it.forget_before(day)) }

pub fn give_notice(customer_id: Int, lines: [Line]) {
  change((it, day) => it.give_notice(customer_id, lines, day))
}

pub fn revise(id: Int, changes: [Edit], was_told: Bool) {
  change((it, day) => it.revise(id, changes, day, was_told))
}
