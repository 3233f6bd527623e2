// The frame round every screen.
import icons { Icon }
import router

pub view Shell(children: view()) {
  <div class="shell">
    <header class="dark">
      <a class="brand" href="/"><Icon name={icons.wrench}/>"Retrofit Register"</a>
      <nav>
        <a href="/" aria-current={current("sites")}><Icon name={icons.map_pin}/>"Sites"</a>
      </nav>
    </header>
    <main class="flow">children()</main>
  </div>
}

fn current(section: Str) -> Literal? {
  if (router.segments().first() else "sites") == section { "page" } else { none }
}
