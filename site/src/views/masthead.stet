import icons { Icon }
import widgets/tabs
import ./help { Help }
import ../state/figures
import ../state/screens { Screen }
import ../state/sharing

pub view Masthead() {
  <header id="masthead" class="masthead">
    <h1><img src="/flag.svg" alt="" width="36" height="36"/>"Offside From the Touchline"</h1>
    <tabs.Tabs
      id="screens"
      aria-label="Screens"
      items={Screen.all}
      selected={screens.current}
      on.select={screens.open(value)}
    >
      view label(screen) { {screen.title} }
    </tabs.Tabs>
    <div class="tools">
      <button class="ghost small" disabled={not screens.can_undo} on.click={screens.step_back()}>
        <Icon name={icons.undo_2}/>"Undo"
      </button>
      <button class="ghost small" disabled={not screens.can_redo} on.click={screens.step_forward()}>
        <Icon name={icons.redo_2}/>"Redo"
      </button>
      <button class="ghost small" disabled={screens.is_debriefing} on.click={sharing.copy_link()}>
        <Icon name={icons.link}/>"Copy link"
      </button>
      // These two stay side by side when the tools wrap.
      <div class="pair">
        <label class="rounding">
          <input
            type="checkbox"
            role="switch"
            checked={figures.are_round}
            on.change={figures.toggle()}
          />
          "Round figures"
        </label>
        <Help/>
      </div>
    </div>
  </header>
}
