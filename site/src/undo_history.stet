// The registers that Undo and Redo can bring back.
import extra/undo
import ./rules/register { Register }

const most_steps = 30

// Whatever promises an Undo has to say how long it lasts.
pub const limits: Text =
  "until midnight, a reload, a save in another tab or {most_steps} more changes"

var history = undo.History<Register>.new(max_steps: most_steps)

pub live can_undo = @history.can_undo()
pub live can_redo = @history.can_redo()

pub fn record(take before: Register) { @history.record(before) }

pub fn clear() { @history.clear() }

pub type Direction = back | forward

// Returns the register that's one step from the `current` one, if there's such a step.
pub fn go(direction: Direction, take current: Register) -> Register? {
  has_moved = match direction {
    :back => @history.undo(edit current)
    :forward => @history.redo(edit current)
  }

  if has_moved { current } else { none }
}
