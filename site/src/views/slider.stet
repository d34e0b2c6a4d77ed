import ../dials { Dial, dials_for, zero_label }
import ../rules/changes { Change }
import ../rules/scene { Scene }
import ../rules/working { Step }

pub view Slider(scene: Scene, dial: Dial, on.change: Change) {
  <div class="slider">
    <span>{dial.label(scene)}</span>
    <input
      type="range"
      aria-label={dial.label(scene)}
      aria-valuetext={dial.reading(scene)}
      min={dial.limits(scene).0}
      max={dial.limits(scene).1}
      step="10"
      value={dial.value(scene)}
      on.input={on.change(dial.turn(scene, value))}
    />
    <b class="reading">{dial.reading(scene)}</b>
  </div>
}

// The controls that vary one step of the working.
pub view StepSliders(scene: Scene, step: Step, on.change: Change) {
  live shown = dials_for(scene, step)

  for dial in @shown key dial {
    <Slider scene={scene} dial={dial} on.change={on.change(value)}/>
  }
  <div class="zeroes">
    for dial in @shown key dial {
      label = zero_label(dial) else continue
      <button
        class="small"
        disabled={dial.value(scene) == 0}
        on.click={on.change(dial.turn(scene, 0))}
      >
        {label}
      </button>
    }
  </div>
}
