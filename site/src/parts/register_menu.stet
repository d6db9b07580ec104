// The menu at the top right, for backups and starting over.
import browser
import icons { Icon }
import uploads
import widgets/dialog
import widgets/menus { Menu, MenuItem }
import widgets/toasts
import ../rules/register { Register }
import ../sample { sample_register }
import ../state
import ../undo_history
import ./register_actions as actions

pub view RegisterMenu() {
  var is_restoring = false

  <Menu class="ghost icon" aria-label="Backups and starting over">
    view label() { <Icon name={icons.database}/> }
    <MenuItem on.click={actions.download_backup(state.register)}>"Download a backup"</MenuItem>
    <MenuItem on.click={@is_restoring = true}>"Restore a backup…"</MenuItem>
    <MenuItem on.click={actions.forget_the_past()}>"Forget past prices…"</MenuItem>
    <MenuItem on.click={actions.start_over(sample_register(state.today), "the sample")}>
      "Load the sample…"
    </MenuItem>
    <MenuItem on.click={actions.start_empty()}>"Start empty…"</MenuItem>
  </Menu>
  if @is_restoring { <RestoreDialog on.close={@is_restoring = false}/> }
}

view RestoreDialog(on.close) {
  var problem: Text? = none

  action restore(files: List<File>) {
    skip if running

    text = await Files.read_text(files.first() else return)
    restored = Register.read(text else "") else {
      @problem = "That isn't a backup from this page, or it's damaged. Nothing was changed."
      return
    }

    state.replace_register(restored) catch refusal {
      @problem = refusal.message()
      return
    }

    toasts.show("The backup was restored.", kind: :success)
    await on.close()
  }

  <dialog.Dialog aria-label="Restore a backup" on.close={on.close()}>
    <uploads.DropZone class="stack" on.files={restore(value)}>
      <h2>"Restore a backup"</h2>
      <p>
        "It takes the place of every list here. Undo can bring them back, but only {undo_history.limits}."
      </p>
      if @problem is some(message) { <p class="alert danger" role="alert">{message}</p> }
      <div class="row">
        <button class="end" on.click={on.close()}>"Cancel"</button>
        <uploads.FileButton
          class="primary"
          accept=".json"
          multiple={false}
          on.files={restore(value)}
        >
          "Choose the file"
        </uploads.FileButton>
      </div>
    </uploads.DropZone>
  </dialog.Dialog>
}
