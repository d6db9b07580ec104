// Why a change to the register is refused, and what the analyst is told.
import time { Date }

pub type Refusal =
  | gone
  | unseen
  | no_name
  | name_taken
  | no_supplier
  | backdated
  | too_soon(first_allowed: Date)

pub fn Refusal.message(self) -> Text {
  match self {
    :gone => "That list has been removed."
    :unseen => "Another tab has saved changes that this would overwrite. Check them, and try again."
    :no_name => "Give it a name."
    :name_taken => "There's already one with that name."
    :no_supplier => "Choose at least one supplier."
    :backdated =>
      "The date has changed, and a block can't start before today. Check the proposal again."
    :too_soon(first_allowed) =>
      "An increase can't start before {first_allowed}, when the notice ends."
  }
}
