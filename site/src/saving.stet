// Keeps the register in the browser's storage, which every tab shares.
import storage
import ./calendar
import ./rules/refusals { Refusal }
import ./rules/register { Register }
import ./sample { sample_register }
import ./undo_history

const storage_key = "register"

// The states that a tab can be in.
pub type Standing =
  // Nothing is stored yet, so the tab shows the sample.
  | sample
  // What's stored can't be read, so the tab shows the sample.
  | unreadable
  // The tab shows what's stored, and takes another tab's save as it comes.
  | saved
  // A write failed, so the tab shows changes that only it has. It's `saved` again once a write
  // fits, or once another tab saves and the changes are set aside.
  | unsaved
  // It was `unsaved` when another tab stored something that it can't read. It keeps showing its own
  // changes, and stores nothing until there's something that it can read.
  | stranded

var first_sample = sample_register(calendar.local_today())

// The slot takes another tab's save by itself, and Undo would then erase that tab's work.
live slot = storage.slot(
  storage_key,
  @first_sample,
  from_text: Register.read,
  shows_notice: false,
  on.outside_change: undo_history.clear(),
)

// But the slot stops listening while it has unsaved changes, so the page listens too.
live other_tabs = storage.watch(storage_key, on.outside_change: catch_up())

// The stored text that any unsaved changes were made on top of. It's noted before each write, since
// that may fail.
var base_text: Text? = none
var is_stranded = false

// Registers with unsaved changes that gave way to another tab's.
pub var set_aside = List<Register>()

pub live register = @slot.value
pub live is_sample = @slot.found is none

pub live standing: Standing = if @is_stranded {
  :stranded
} else if @slot.has_failed {
  :unsaved
} else if @slot.is_unreadable {
  :unreadable
} else if @is_sample {
  :sample
} else {
  :saved
}

// The page may have slept through a midnight or another tab's save, so this comes before each
// write.
pub fn catch_up() {
  calendar.read_the_date()
  read_storage()
}

fn read_storage() {
  @slot.read_again()
  text = Storage.get(:local, storage_key)
  if @slot.has_failed and text != @base_text {
    give_way(Register.read(text else ""))
  } else {
    (@base_text, @is_stranded) = (text, false)
  }
}

// Another tab has stored `theirs` while this one had unsaved changes, and theirs stands.
fn give_way(theirs: Register?) {
  undo_history.clear()
  @is_stranded = theirs is none
  stored = theirs else return
  @set_aside.push(@register)

  // This writes what's there already, which makes the slot drop its own value and listen again.
  @slot.set(stored)
  @base_text = Storage.get(:local, storage_key)
}

pub fn discard_set_aside(at: Int) { @set_aside.remove(at) }

// Changes the stored register, which may be newer than the one that was `shown`. It's refused if it
// would alter a list that another tab has saved since.
pub fn write<R: Owned>(shown: Register, make: pure fn(edit Register) -> R fails Refusal) -> R {
  @slot.change(it => {
    stored = copy it
    answer = make(edit it)
    if not it.keeps_unseen(stored, shown) { fail Refusal.unseen }
    answer
  })
}
