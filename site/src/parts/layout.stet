import icons { Icon }
import router
import widgets/toasts

pub view Layout(children: view()) {
  live section = router.segments().first() else ""

  <div class="shell">
    <header>
      <a class="brand" href="/"><Icon name={icons.phone_outgoing}/>"Rate Deck Register"</a>
      <nav>
        <NavLink href="/" is_current={@section == ""}>
          <Icon name={icons.trending_down}/>"Losses"
        </NavLink>
        <NavLink href="/overlay" is_current={@section == "overlay"}>
          <Icon name={icons.layers}/>"Overlay"
        </NavLink>
        <NavLink href="/lookup" is_current={@section == "lookup"}>
          <Icon name={icons.search}/>"Look up"
        </NavLink>
        <NavLink href="/proposals" is_current={@section == "proposals"}>
          <Icon name={icons.file_pen_line}/>"Proposals"
        </NavLink>
      </nav>
    </header>
    <main class="flow">children()</main>
    <toasts.ToastList/>
  </div>
}

view NavLink(is_current: Bool, children: view(), ...a) {
  <a aria-current={if is_current { "page" }} ...>
    children()
  </a>
}
