// The rules by which a thing can be kept. keeping.stet says which one each thing follows.
//
// In each, `own` gives the page's own value, and `on.take` hands the page one from storage. The
// slot is made by the caller, since `stet check` only guards a key that's given as a constant.
import json { Json }
import storage
import widgets/toasts

// It's read only as the page opens, so no tab alters another's. The latest change in any tab wins.
pub helper per_tab<T: Json + Copy + Equal + Owned>(
  key: Str,
  slot: storage.slot<T>,
  own: fn() -> T,
  on.take: T,
) {
  live store = stored(key, slot, own, on.take: on.take(value))
  pub live is_saved = own() == @store.known and not slot.has_failed

  task save_changes {
    restart on own()

    if not @is_saved { @store.save(own()) }
  }
}

// The same, but it's read again when Back or Forward wakes the page.
pub helper per_tab_until_back<T: Json + Copy + Equal + Owned>(
  key: Str,
  slot: storage.slot<T?>,
  own: fn() -> T?,
  on.take: T?,
) {
  live store = stored(key, slot, own, on.take: on.take(value))

  task save_changes {
    restart on own()

    if own() != @store.known { @store.save(own()) }
  }

  task catch_up {
    loop {
      await waking()
      kept = @store.newest(none)
      if kept != @store.known { @store.accept(kept) }
    }
  }
}

// Every page shows the kept one, and makes its changes to that. `merge` is given the value that the
// page began with, its own and the kept one, and gives none if they can't be merged yet.
pub helper shared<T: Json + Copy + Equal + Owned>(
  key: Str,
  slot: storage.slot<T>,
  own: fn() -> T,
  empty: T,
  merge: fn(T, T, T) -> T?,
  on.take: T,
) {
  live store = stored(key, slot, own, on.take: if value != own() { on.take(value) })
  pub live is_saved = own() == @store.known

  // Saves any change of this page's, and takes in another page's.
  pub fn sync() {
    var kept = @store.newest(empty)
    if not @is_saved {
      kept = merge(@store.known, own(), kept) else return
      @store.save(kept)
      if slot.has_failed { return }
    }

    @store.accept(kept)
  }
}

// Back and Forward can wake a page just as it was left, with no reload.
pub fn waking() { _ = await Window.wait_for(["pageshow"]) }

// What all the rules have in common.
helper stored<T: Json + Copy + Owned>(key: Str, slot: storage.slot<T>, own: fn() -> T, on.take: T) {
  // The page's own value, as of when it last took one from storage or saved one there.
  pub var known = slot.value

  task open {
    if slot.is_unreadable {
      warn_once(:unreadable)

      // Otherwise every later visit would be warned too.
      _ = Storage.set(:local, key, none)
    }

    accept(slot.value)
  }

  pub fn accept(kept: T) {
    on.take(kept)
    @known = own()
  }

  pub fn save(changed: T) {
    slot.set(changed)
    if slot.has_failed { warn_once(:unsaved) } else { @known = changed }
  }

  // What's in storage just now, or the known value if that can't be read. The slot may have missed
  // a change, or hold a value that it failed to save.
  pub fn newest(empty: T) -> T {
    json.try_decode<T>(Storage.get(:local, key) else return empty) else @known
  }
}

table Trouble | warning: Str {
  unreadable  | "Your kept work couldn’t be read, so whatever was lost starts afresh."
  unsaved     | "This browser won’t save your work, so use Copy link to keep a setup."
}

var warned_of = Set<Trouble>()

fn warn_once(trouble: Trouble) {
  if @warned_of.has(trouble) { return }
  @warned_of.add(trouble)
  toasts.show(trouble.warning, kind: :warning)
}
