// Links that open the page at a setup, so that a coach can prepare one and keep it.
import browser { window }
import router
import widgets/toasts
import ./board
import ./screens
import ../rules/link

pub action copy_link() {
  skip if running

  name: Text = if screens.current == :compare {
    "setup {board.active.letter}"
  } else {
    "this setup"
  }

  address: Href = "?setup={link.write(board.scene_in(board.active))}"
  if await Clipboard.write("{window.origin}{window.location.pathname}{address}") {
    toasts.show("Copied a link to {name}.", kind: :success)
  } else {
    router.replace(address)
    toasts.show("This browser wouldn’t copy it, so the link is in the address bar.", kind: :warning)
  }
}

pub fn open_link() {
  text = router.query("setup") else return
  if link.read(text) is some(scene) {
    board.reset(:a, scene)
  } else {
    toasts.show("That link is damaged, so here’s the first scene instead.", kind: :warning)
  }
}
