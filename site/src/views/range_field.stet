// A range input that a finger can scroll the page from.
//
// The browser moves the thumb as soon as a finger lands, and only then finds that it's scrolling.
// So `on.scroll` has to put back whatever the touch has changed. A sideways drag is never a scroll.
pub view RangeField(
  label: Str,
  reading: Str,
  limits: (Int, Int),
  at: Int,
  on.slide: Int,
  on.press: PointerEvent,
  on.release,
  on.blur,
  on.scroll,
  can_put_back: Bool = true,
) {
  var scrolls = 0

  fn put_back() {
    on.scroll()

    // The browser may go on moving the thumb, so the finger is left with a field that's been
    // replaced.
    @scrolls += 1
  }

  <input
    key={@scrolls}
    type="range"
    aria-label={label}
    aria-valuetext={reading}
    min={limits.0}
    max={limits.1}
    step="10"
    value={at}
    style.touch-action="pan-y"
    on.input={on.slide(value)}
    on.pointerdown={on.press(event)}
    on.pointerup={on.release()}
    on.pointerleave={on.release()}
    on.blur={on.blur()}
    on.pointercancel={if can_put_back { put_back() }}
  />
}
