import widgets/tabs
import ../state/screens { Screen }

pub view Masthead() {
  <header class="masthead">
    <h1><img src="/flag.svg" alt="" width="36" height="36"/>"Offside From the Touchline"</h1>
    <tabs.Tabs
      id="screens"
      aria-label="Screens"
      items={Screen.all}
      selected={screens.current}
      on.select={screens.open(value)}
    >
      view label(screen) { {screen.title} }
    </tabs.Tabs>
  </header>
}
