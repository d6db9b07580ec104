// The register as the screens see it, and the steps that change it, which may fail with a
// `Refusal`.
import time { Date }
import ./calendar
import ./findings { find_all }
import ./rules/customers { Terms }
import ./rules/deck { Line }
import ./rules/edits { Edit }
import ./rules/refusals { Refusal }
import ./rules/register { Register }
import ./rules/routing { Choice }
import ./saving
import ./undo_history { Direction }

pub live today = calendar.today
pub live register = saving.register
live report = find_all(@register, @today)
pub live findings = @report.losses
pub live unrouted = @report.unrouted

// Changes the register as of today, as one step that Undo can take back.
fn take_step<R: Owned>(make: pure fn(edit Register, Date) -> R fails Refusal) -> R {
  shown = copy @register
  saving.catch_up()
  before = copy @register
  day = copy @today
  answer = saving.write(shown, it => make(edit it, day))
  if @register != before { undo_history.record(before) }
  answer
}

// Goes one step along the history, unless catching up has ended it.
fn retrace(direction: Direction) {
  saving.catch_up()
  reached = undo_history.go(direction, @register) else return
  saving.write(copy @register, it => it = copy reached)
}

pub fn undo() { retrace(:back) }

pub fn redo() { retrace(:forward) }

// Saves a customer if there are terms, and otherwise a supplier. It's new if there's no id.
pub fn save_party(id: Int?, name: Str, terms: Terms?) -> Int {
  take_step((it, _) => match terms {
    some(agreed) => it.save_customer(id, name, agreed)
    none => it.save_supplier(id, name)
  })
}

pub fn choose_suppliers(customer_id: Int, choice: Choice) {
  take_step((it, _) => it.choose_suppliers(customer_id, choice))
}

pub fn remove_party(id: Int) { take_step((it, _) => it.remove(id)) }

pub fn replace_register(fresh: Register) { take_step((it, _) => it = copy fresh) }

pub fn forget_the_past() { take_step((it, day) => it.forget_before(day)) }

pub fn give_notice(customer_id: Int, lines: [Line]) {
  take_step((it, day) => it.give_notice(customer_id, lines, day))
}

pub fn revise(id: Int, changes: [Edit], was_told: Bool) {
  take_step((it, day) => it.revise(id, changes, day, was_told))
}
