import icons { Icon }
import router

pub view Layout(children: view()) {
  live section = router.segments().first() else ""

  <div class="shell">
    <header>
      <a class="brand" href="/"><Icon name={icons.phone_outgoing}/>"Rate Deck Register"</a>
      <nav>
        <a href="/" aria-current={if @section == "" { "page" }}>
          <Icon name={icons.trending_down}/>"Losses"
        </a>
      </nav>
    </header>
    <main class="flow">children()</main>
  </div>
}
