import ../dials { Dial, dials_for, zero_label }
import ../rules/working { Step }
import ../state/board { Slot }
import ../state/figures

pub view Slider(slot: Slot, dial: Dial) {
  var is_held = false
  live gesture = board.one_gesture(slot, @is_held)

  // A series of key presses lasts until the focus leaves or a drag begins.
  var is_keyed = false
  var held_scale: (Int, Int)? = none
  var scrolls = 0
  live scene = board.scene_in(slot)
  live limits = dial.limits(@scene, @held_scale)
  live is_in_use = @is_held or @is_keyed

  // Once it's left alone, it stays stretched only while it's where it was left, and needs to be.
  task shrink_when_left {
    restart on @is_in_use

    if not @is_in_use and dial.is_in_usual_range(@scene) { @held_scale = none }
  }

  task shrink_when_moved {
    restart on dial.value(@scene)

    if not @is_in_use { @held_scale = none }
  }

  fn press(pointer: PointerEvent) { (@is_held, @is_keyed) = (pointer.button == 0, false) }

  // The browser moves the thumb as soon as a finger lands, and only then finds that it's scrolling.
  // Even then it may go on moving it, so the finger is left with a field that's been replaced.
  fn put_back() {
    if not @is_held { return }
    board.cancel_touch(slot)
    @is_held = false
    @scrolls += 1
  }

  fn slide(to: Int) {
    @held_scale = @limits
    @is_keyed = not @is_held
    board.apply(slot, dial.turn(@scene, to))
  }

  reading = dial.reading(@scene, figures.precision)

  <div class="slider">
    <span>{dial.label(@scene)}</span>
    <input
      key={@scrolls}
      type="range"
      aria-label={dial.label(@scene)}
      aria-valuetext={reading}
      min={@limits.0}
      max={@limits.1}
      step="10"
      value={dial.value(@scene)}
      on.input={slide(value)}
      on.blur={@is_keyed = false}
      on.pointerdown={press(event)}
      on.pointerup={@is_held = false}
      on.pointercancel={put_back()}
      on.pointerleave={@is_held = false}
    />
    <b class="reading">{reading}</b>
  </div>
}

// The controls that vary one step of the working.
pub view StepSliders(slot: Slot, step: Step) {
  live scene = board.scene_in(slot)
  live shown = dials_for(@scene, step)

  for dial in @shown key dial {
    <Slider slot={slot} dial={dial}/>
  }
  <div class="zeroes">
    for dial in @shown key dial {
      label = zero_label(dial) else continue
      <button
        class="small"
        disabled={dial.value(@scene) == 0}
        on.click={board.apply(slot, dial.turn(@scene, 0))}
      >
        {label}
      </button>
    }
  </div>
}
