// What the page has to say about where the register is kept.
import ../saving
import ../state
import ./register_actions as actions

pub view StorageBanner() {
  for at, unsaved in saving.set_aside key at {
    <p class="banner trouble" role="alert">
      "Another tab has saved, so this one now shows that register, without the changes that were unsaved here. "
      <button class="link" on.click={actions.download_backup(unsaved)}>
        "Download a backup of them"
      </button>
      " before you leave the page, or "
      <button class="link" on.click={saving.discard_set_aside(at)}>"discard them"</button>"."
    </p>
  }
  match saving.standing {
    :saved => {}
    :stranded => <p class="banner trouble" role="alert">
      "Another tab has saved a register that this one can't read, so your changes here are unsaved. "
      <button class="link" on.click={actions.download_backup(state.register)}>
        "Download a backup now"
      </button>
      ", and then reload the page."
    </p>
    :unsaved => <p class="banner trouble" role="alert">
      "This browser couldn't save your last change, perhaps because its storage is full. "
      <button class="link" on.click={actions.download_backup(state.register)}>
        "Download a backup now"
      </button>
      ", and then "
      <button class="link" on.click={actions.forget_the_past()}>"forget past prices"</button>
      " to make room."
    </p>
    :unreadable => <p class="banner trouble" role="alert">
      "The saved register couldn't be read, so this is the sample. Restore a backup if you have one."
    </p>
    :sample => <p class="banner">
      "These companies and prices are made up. Try anything, or "
      <button class="link" on.click={actions.start_empty()}>"start your own register"</button>"."
    </p>
  }
}
