// What can be done to the whole register, and what the page has to say about where it's kept.
import browser
import icons { Icon }
import json
import router
import uploads
import widgets/dialog
import widgets/menus { Menu, MenuItem }
import widgets/toasts
import ../rules/register { Register }
import ../sample { sample_register }
import ../state

pub view RegisterMenu() {
  var is_restoring = false

  <Menu class="ghost icon" aria-label="Backups and starting over">
    view label() { <Icon name={icons.database}/> }
    <MenuItem on.click={download_backup(state.register)}>"Download a backup"</MenuItem>
    <MenuItem on.click={@is_restoring = true}>"Restore a backup…"</MenuItem>
    <MenuItem on.click={forget_the_past()}>"Forget past prices…"</MenuItem>
    <MenuItem on.click={start_over(sample_register(state.today), "the sample")}>
      "Load the sample…"
    </MenuItem>
    <MenuItem on.click={start_empty()}>"Start empty…"</MenuItem>
  </Menu>
  if @is_restoring { <RestoreDialog on.close={@is_restoring = false}/> }
}

fn download_backup(register: Register) {
  Files.download(File([json.encode(register)], "rate deck register {state.today}.json"))
}

action forget_the_past() {
  skip if running

  detail = "That frees room in this browser. Rates from today on stay as they are, but a lookup on an earlier day may find the wrong one, or none."
  if await dialog.confirm(
    "Forget the prices that have ended?",
    detail: detail,
    accept: "Forget them",
    is_destructive: true,
  ) {
    state.forget_the_past() catch refusal { toasts.show(refusal.message(), kind: :error) }
  }
}

fn start_empty() { start_over(Register(), "an empty register") }

// There's nothing to ask about while the register is still the untouched sample.
action start_over(fresh: Register, name: Text) {
  skip if running

  if not state.is_sample {
    detail = "Every list here will go. Undo can bring them back, but only {state.undo_limits}."
    is_sure = await dialog.confirm(
      "Replace everything with {name}?",
      detail: detail,
      accept: "Replace",
      is_destructive: true,
    )
    if not is_sure { return }
  }

  state.replace_register(fresh) catch refusal {
    return toasts.show(refusal.message(), kind: :error)
  }

  router.push("/lists")
}

view RestoreDialog(on.close) {
  var problem: Text? = none

  action restore(files: List<File>) {
    skip if running

    text = await Files.read_text(files.first() else return)
    restored = Register.read(text else "") else {
      @problem = "That isn't a backup from this page, or it's damaged. Nothing was changed."
      return
    }

    state.replace_register(restored) catch refusal {
      @problem = refusal.message()
      return
    }

    toasts.show("The backup was restored.", kind: :success)
    await on.close()
  }

  <dialog.Dialog aria-label="Restore a backup" on.close={on.close()}>
    <uploads.DropZone class="stack" on.files={restore(value)}>
      <h2>"Restore a backup"</h2>
      <p>
        "It takes the place of every list here. Undo can bring them back, but only {state.undo_limits}."
      </p>
      if @problem is some(message) { <p class="alert danger" role="alert">{message}</p> }
      <div class="row">
        <button class="end" on.click={on.close()}>"Cancel"</button>
        <uploads.FileButton
          class="primary"
          accept=".json"
          multiple={false}
          on.files={restore(value)}
        >
          "Choose the file"
        </uploads.FileButton>
      </div>
    </uploads.DropZone>
  </dialog.Dialog>
}

pub view StorageBanner() {
  for at, unsaved in state.set_aside key at {
    <p class="banner trouble" role="alert">
      "Another tab has saved, so this one now shows that register, without the changes that were unsaved here. "
      <button class="link" on.click={download_backup(unsaved)}>"Download a backup of them"</button>
      " before you leave the page, or "
      <button class="link" on.click={state.discard_set_aside(at)}>"discard them"</button>"."
    </p>
  }
  if state.is_stranded {
    <p class="banner trouble" role="alert">
      "Another tab has saved a register that this one can't read, so your changes here are unsaved. "
      <button class="link" on.click={download_backup(state.register)}>
        "Download a backup now"
      </button>
      ", and then reload the page."
    </p>
  } else if state.has_save_failed {
    <p class="banner trouble" role="alert">
      "This browser couldn't save your last change, perhaps because its storage is full. "
      <button class="link" on.click={download_backup(state.register)}>
        "Download a backup now"
      </button>
      ", and then "
      <button class="link" on.click={forget_the_past()}>"forget past prices"</button>
      " to make room."
    </p>
  } else if state.is_unreadable {
    <p class="banner trouble" role="alert">
      "The saved register couldn't be read, so this is the sample. Restore a backup if you have one."
    </p>
  } else if state.is_sample {
    <p class="banner">
      "These companies and prices are made up. Try anything, or "
      <button class="link" on.click={start_empty()}>"start your own register"</button>"."
    </p>
  }
}
