// The frame around every screen.
import icons { Icon }
import router
import widgets/dialog
import widgets/shortcuts
import widgets/toasts
import widgets/tooltips
import ../state
import ../undo_history
import ./register_menu { RegisterMenu }
import ./storage_banner { StorageBanner }

type Command = undo | redo

const commands = [
  shortcuts.Command { id: Command.undo, label: "Undo", keys: "mod+z" },
  shortcuts.Command { id: Command.redo, label: "Redo", keys: "mod+shift+z" },
]

pub view Layout(children: view()) {
  var listener = shortcuts.Listener()

  fn press(key: KeyEvent) {
    command = @listener.press(key, commands) else return
    match command {
      :undo => state.undo()
      :redo => state.redo()
    }
  }

  <div class="shell" on.keydown={press(event)}>
    <header>
      <a class="brand" href="/" aria-label="Rate Deck Register">
        <Icon name={icons.phone_outgoing}/><span>"Rate Deck Register"</span>
      </a>
      <nav>
        <NavLink href="/" section=""><Icon name={icons.trending_down}/>"Losses"</NavLink>
        <NavLink href="/overlay" section="overlay"><Icon name={icons.layers}/>"Overlay"</NavLink>
        <NavLink href="/lookup" section="lookup"><Icon name={icons.search}/>"Look up"</NavLink>
        <NavLink href="/proposals" section="proposals">
          <Icon name={icons.file_pen_line}/>"Proposals"
        </NavLink>
        <NavLink href="/lists" section="lists"><Icon name={icons.library}/>"Rate lists"</NavLink>
      </nav>
      <div class="row" style.--gap="0">
        <button
          class="ghost icon"
          aria-label="Undo"
          data-tip="Undo"
          disabled={not undo_history.can_undo}
          on.click={state.undo()}
        >
          <Icon name={icons.undo_2}/>
        </button>
        <button
          class="ghost icon"
          aria-label="Redo"
          data-tip="Redo"
          disabled={not undo_history.can_redo}
          on.click={state.redo()}
        >
          <Icon name={icons.redo_2}/>
        </button>
        <RegisterMenu/>
      </div>
    </header>
    <main class="flow"><StorageBanner/> children()</main>
    <dialog.ConfirmDialog/>
    <toasts.ToastList/>
    <tooltips.Tooltips/>
  </div>
}

// `section` is the first part of the addresses that the link stands for.
view NavLink(section: Str, children: view(), ...a) {
  <a aria-current={if (router.segments().first() else "") == section { "page" }} ...>
    children()
  </a>
}
