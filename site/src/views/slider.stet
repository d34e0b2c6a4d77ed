import ../dials { Dial, dials_for, zero_label }
import ../rules/working { Step }
import ../state/board { Slot }
import ../state/figures

pub view Slider(slot: Slot, dial: Dial) {
  var is_held = false
  live gesture = board.one_gesture(slot, @is_held)

  scene = board.scene_in(slot)
  reading = dial.reading(scene, figures.precision)

  <div class="slider">
    <span>{dial.label(scene)}</span>
    <input
      type="range"
      aria-label={dial.label(scene)}
      aria-valuetext={reading}
      min={dial.limits(scene).0}
      max={dial.limits(scene).1}
      step="10"
      value={dial.value(scene)}
      on.input={board.apply(slot, dial.turn(scene, value))}
      on.pointerdown={@is_held = event.button == 0}
      on.pointerup={@is_held = false}
      on.pointerleave={@is_held = false}
    />
    <b class="reading">{reading}</b>
  </div>
}

// The controls that vary one step of the working.
pub view StepSliders(slot: Slot, step: Step) {
  live scene = board.scene_in(slot)
  live shown = dials_for(@scene, step)

  for dial in @shown key dial {
    <Slider slot={slot} dial={dial}/>
  }
  <div class="zeroes">
    for dial in @shown key dial {
      label = zero_label(dial) else continue
      <button
        class="small"
        disabled={dial.value(@scene) == 0}
        on.click={board.apply(slot, dial.turn(@scene, 0))}
      >
        {label}
      </button>
    }
  </div>
}
