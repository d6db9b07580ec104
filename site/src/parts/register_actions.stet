// What can be done to the whole register, from its menu or from a banner.
import browser
import json
import router
import widgets/dialog
import widgets/toasts
import ../rules/register { Register }
import ../saving
import ../state
import ../undo_history

pub fn download_backup(register: Register) {
  Files.download(File([json.encode(register)], "rate deck register {state.today}.json"))
}

pub action forget_the_past() {
  skip if running

  detail = "That frees room in this browser. Rates from today on stay as they are, but a lookup on an earlier day may find the wrong one, or none."
  if await dialog.confirm(
    "Forget the prices that have ended?",
    detail: detail,
    accept: "Forget them",
    is_destructive: true,
  ) {
    state.forget_the_past() catch refusal { toasts.show(refusal.message(), kind: :error) }
  }
}

pub fn start_empty() { start_over(Register(), "an empty register") }

// There's nothing to ask about while the register is still the untouched sample.
pub action start_over(fresh: Register, name: Text) {
  skip if running

  if not saving.is_sample {
    detail = "Every list here will go. Undo can bring them back, but only {undo_history.limits}."
    is_sure = await dialog.confirm(
      "Replace everything with {name}?",
      detail: detail,
      accept: "Replace",
      is_destructive: true,
    )
    if not is_sure { return }
  }

  state.replace_register(fresh) catch refusal {
    return toasts.show(refusal.message(), kind: :error)
  }

  router.push("/lists")
}
