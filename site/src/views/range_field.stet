// A range input that a finger can scroll the page from.
//
// The browser moves the thumb as soon as a finger lands, and only then finds that it's scrolling.
// So `on.scroll` has to put back whatever the touch has changed. A sideways drag is never a scroll.
pub view RangeField(at: Int, on.slide: Int, on.scroll, can_put_back: Bool = true, ...input) {
  var scrolls = 0

  fn put_back() {
    on.scroll()

    // The browser may go on moving the thumb, so the finger is left with a field that's been
    // replaced.
    @scrolls += 1
  }

  <input
    key={@scrolls}
    type="range"
    style.touch-action="pan-y"
    step="10"
    ...
    value={at}
    on.input={on.slide(value)}
    on.pointercancel={if can_put_back { put_back() }}
  />
}
