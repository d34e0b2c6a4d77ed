// Links that open the page at a setup, so that a coach can prepare one and keep it.
import browser { window }
import router
import widgets/toasts
import ./board
import ./keeping
import ./screens
import ../rules/link

// The clipboard is behind a port, so that a test can have it refuse.
pub port Copier {
  write(text: Str) within forever -> Bool
}

pub data BrowserCopier {}

pub BrowserCopier is Copier {
  fn write(self, text: Str) -> Copier.write { :ok(await Clipboard.write(text)) }
}

// Under this key, a tab notes any link that it has put in its own address bar. That one is only
// there to be copied, so a reload mustn't open it over A.
const offered_key = "offside-offered-link"

pub action copy_link() {
  skip if running

  name: Text = if screens.current == :compare {
    "setup {board.active.letter}"
  } else {
    "this setup"
  }

  text = link.write(board.scene_in(board.active))
  address: Href = "?setup={text}"
  if await Copier.write("{window.origin}{window.location.pathname}{address}") is :ok(true) {
    toasts.show("Copied a link to {name}.", kind: :success)
  } else {
    _ = Storage.set(:session, offered_key, text)
    router.replace(address)
    toasts.show("This browser wouldn’t copy it, so the link is in the address bar.", kind: :warning)
  }
}

pub action open_link() {
  skip if running

  offered = Storage.get(:session, offered_key)
  _ = Storage.set(:session, offered_key, none)
  text = router.query("setup") else return
  if text != offered { show_link(text) }

  // A reload would open the link again, over any change. But if A can't be saved, that's the best
  // that it can do.
  await until keeping.is_a_saved
  router.replace("/")
}

fn show_link(text: Str) {
  if link.read(text) is some(scene) {
    if keeping.has_a { board.load(:a, scene) } else { board.reset(:a, scene) }
  } else {
    shown = if keeping.has_a { "your kept setup" } else { "the first scene" }
    toasts.show("That link is damaged, so here’s {shown} instead.", kind: :warning)
  }
}
