// Links that open the page at a setup or an evening, so that a coach can prepare one and keep it.
import browser { window }
import router
import widgets/toasts
import ./board
import ./evening
import ./keeping
import ./screens
import ../rules/calls
import ../rules/link

// The clipboard is behind a port, so that a test can have it refuse.
pub port Copier {
  write(text: Str) within forever -> Bool
}

pub data BrowserCopier {}

pub BrowserCopier is Copier {
  fn write(self, text: Str) -> Copier.write { :ok(await Clipboard.write(text)) }
}

// Under this key, a tab notes any link that it has put in its own address bar. That one is only
// there to be copied, so neither a reload nor Back may open it. Each entry in the tab's history has
// its own key, so that the same link still opens if it's pasted in.
fn offered_key() -> Text {
  entry = if window.supports("navigation") { window.navigation.current_entry?.key } else { none }
  "offside-offered-link/{entry else ""}"
}

fn was_offered(text: Str) -> Bool { Storage.get(:session, offered_key()) == text }

// A note holds a link back only once.
fn erase_offer() { _ = Storage.set(:session, offered_key(), none) }

pub action copy_link() {
  skip if running

  name: Text = match screens.current {
    :compare => "setup {board.active.letter}"
    :evening => "the evening"
    :explore | :quiz => "this setup"
  }

  // An evening is too long for some hosts, so it goes after the #, which they're never sent.
  is_evening = screens.current == :evening
  text = if is_evening {
    calls.to_link(evening.list)
  } else {
    link.write(board.scene_in(board.active))
  }

  address: Href = if is_evening { "#evening={text}" } else { "?setup={text}" }
  if await Copier.write("{window.origin}{window.location.pathname}{address}") is :ok(true) {
    toasts.show("Copied a link to {name}.", kind: :success)
  } else {
    _ = Storage.set(:session, offered_key(), text)

    // An evening's address would otherwise be added to any setup's that's there.
    router.replace("/")
    router.replace(address)
    toasts.show("This browser wouldn’t copy it, so the link is in the address bar.", kind: :warning)
  }
}

// A browser doesn't reload the page for an address that differs only after the #.
task open_pasted_link {
  restart on router.fragment()

  if router.arrival == :back_forward and linked_evening() is not none { open_link() }
}

fn linked_evening() -> Text? { try router.fragment().strip_prefix("evening=") }

pub action open_link() {
  restart if running

  if linked_evening() is some(text) {
    if was_offered(text) { erase_offer() } else { show_evening(text) }
    await until keeping.is_list_saved
  } else {
    text = router.query("setup") else return
    if was_offered(text) { erase_offer() } else { show_setup(text) }
    await until keeping.is_a_saved
  }

  // A reload would open the link again, over any change. But until what it holds has been saved,
  // that's the best that it can do.
  router.replace("/")
}

fn show_evening(text: Str) {
  screens.open(:evening)
  if calls.from_link(text) is some(list) {
    evening.load(list)
  } else {
    toasts.show("That link is damaged, so your evening is as it was.", kind: :warning)
  }
}

fn show_setup(text: Str) {
  if link.read(text) is some(scene) {
    if keeping.has_a { board.load_as_step(:a, scene) } else { board.load_without_undo(:a, scene) }
  } else {
    shown = if keeping.has_a { "your kept setup" } else { "the first scene" }
    toasts.show("That link is damaged, so here’s {shown} instead.", kind: :warning)
  }
}
