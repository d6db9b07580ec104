// The register, which is saved in the browser, and what follows from it. Other files change it only
// through the functions here, which may fail with a `Refusal`.
import locale
import storage
import time { Date }
import extra/undo
import ./findings { find_all }
import ./rules/customers { Terms }
import ./rules/deck { Line }
import ./rules/edits { Edit }
import ./rules/refusals { Refusal }
import ./rules/register { Register }
import ./rules/routing { Choice }
import ./sample { sample_register }

const storage_key = "register"
const most_undo_steps = 30

// Whatever promises an Undo has to say how long it lasts.
pub const undo_limits: Text =
  "until midnight, a reload, a save in another tab or {most_undo_steps} more changes"

pub var today = local_today()

var first_sample = sample_register(local_today())
var history = undo.History<Register>.new(max_steps: most_undo_steps)

// Undo would erase another tab's work, so the history ends when one saves.
live store = storage.slot(
  storage_key,
  @first_sample,
  from_text: Register.read,
  shows_notice: false,
  on.outside_change: @history.clear(),
)

// The slot stops listening to other tabs once a save has failed, so the page listens too.
live other_tabs = storage.watch(storage_key, on.outside_change: catch_up())
var last_seen: Text? = none

// Registers with changes that couldn't be saved, and that gave way to another tab's.
pub var set_aside = List<Register>()

// There are such changes, but what the other tab has stored can't be read.
pub var is_stranded = false

pub live register = @store.value
live report = find_all(@register, @today)
pub live findings = @report.losses
pub live unrouted = @report.unrouted
pub live is_sample = @store.found is none
pub live is_unreadable = @store.is_unreadable
pub live has_save_failed = @store.has_failed
pub live can_undo = @history.can_undo()
pub live can_redo = @history.can_redo()

fn local_today() -> Date {
  now = Clock.now()
  locale.local_date(now) else time.date(now)
}

// Redo could bring back yesterday's notice with a day too few to run, so the history ends at
// midnight too.
pub fn read_the_date() {
  day = local_today()
  if day == @today { return }
  @today = day
  @history.clear()
}

task follow_the_date {
  loop {
    await sleep(1m)
    read_the_date()
  }
}

// The page may have slept through a midnight or another tab's save, so this comes before each
// change. Any changes that this tab couldn't save are set aside if another tab has saved since.
fn catch_up() {
  read_the_date()
  @store.read_again()
  text = Storage.get(:local, storage_key)
  @is_stranded = false
  if @store.has_failed and text != @last_seen {
    @history.clear()
    stored = Register.read(text else "") else {
      @is_stranded = true
      return
    }

    @set_aside.push(@register)

    // This is what's there already, and it gets the slot listening again.
    @store.set(stored)
  }

  @last_seen = Storage.get(:local, storage_key)
}

pub fn discard_set_aside(at: Int) { @set_aside.remove(at) }

// Changes the stored register, which may be newer than the one that was `shown`.
fn save<R: Owned>(shown: Register, make: pure fn(edit Register) -> R fails Refusal) -> R {
  @store.change(it => {
    stored = copy it
    answer = make(edit it)
    if not it.keeps_unseen(stored, shown) { fail Refusal.unseen }
    answer
  })
}

fn change<R: Owned>(make: pure fn(edit Register, Date) -> R fails Refusal) -> R {
  shown = copy @register
  catch_up()
  before = copy @register
  day = copy @today
  answer = save(shown, it => make(edit it, day))
  if @register != before { @history.record(before) }
  answer
}

pub fn undo() {
  catch_up()
  var current = copy @register
  if @history.undo(edit current) { save(copy @register, it => it = copy current) }
}

pub fn redo() {
  catch_up()
  var current = copy @register
  if @history.redo(edit current) { save(copy @register, it => it = copy current) }
}

// Saves a customer if there are terms, and otherwise a supplier. It's new if there's no id.
pub fn save_party(id: Int?, name: Str, terms: Terms?) -> Int {
  change((it, _) => match terms {
    some(agreed) => it.save_customer(id, name, agreed)
    none => it.save_supplier(id, name)
  })
}

pub fn choose_suppliers(customer_id: Int, choice: Choice) {
  change((it, _) => it.choose_suppliers(customer_id, choice))
}

pub fn remove_party(id: Int) { change((it, _) => it.remove(id)) }

pub fn replace_register(fresh: Register) { change((it, _) => it = copy fresh) }

pub fn forget_the_past() { change((it, day) => it.forget_before(day)) }

pub fn give_notice(customer_id: Int, lines: [Line]) {
  change((it, day) => it.give_notice(customer_id, lines, day))
}

pub fn revise(id: Int, changes: [Edit], was_told: Bool) {
  change((it, day) => it.revise(id, changes, day, was_told))
}
