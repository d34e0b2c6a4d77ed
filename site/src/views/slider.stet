import ./range_field { RangeField }
import ../dials { Dial, dials_for, zero_label }
import ../rules/working { Step }
import ../state/board { Slot }
import ../state/figures

// What's working a slider. A series of key presses lasts until the focus leaves or a drag begins.
type Grip = loose | pointer | keys

pub view Slider(slot: Slot, dial: Dial) {
  var grip = Grip.loose
  live scene = board.scene_in(slot)
  live gesture = board.one_gesture(slot, @grip == :pointer)
  live scale = steady_scale(slot, dial, @grip != :loose)

  fn slide(to: Int) {
    if @grip == :loose { @grip = :keys }
    @scale.hold()
    board.add_to_step(slot, dial.turn(@scene, to))
  }

  fn let_go(ended: Grip) {
    if @grip == ended { @grip = :loose }
  }

  fn put_back() {
    @gesture.disown()
    let_go(:pointer)
  }

  reading = dial.reading(@scene, figures.precision)

  <div class="slider">
    <span>{dial.label(@scene)}</span>
    <RangeField
      label={dial.label(@scene)}
      reading={reading}
      limits={@scale.limits}
      at={dial.value(@scene)}
      can_put_back={@grip == :pointer}
      on.slide={slide(value)}
      on.scroll={put_back()}
      on.press={@grip = if value.button == 0 { :pointer } else { :loose }}
      on.release={let_go(:pointer)}
      on.blur={let_go(:keys)}
    />
    <b class="reading">{reading}</b>
  </div>
}

// A slider's range, which stretches to reach its value. Once it's held, it stays the same while the
// slider is in use. After that it lasts only while the value is where it was left, and needs it.
helper steady_scale(slot: Slot, dial: Dial, is_in_use: Bool) {
  var held: (Int, Int)? = none
  live scene = board.scene_in(slot)
  pub live limits = dial.limits(@scene, @held)

  pub fn hold() { @held = @limits }

  task release_if_not_needed {
    restart on is_in_use

    if not is_in_use and dial.is_in_usual_range(@scene) { @held = none }
  }

  task release_if_set_elsewhere {
    restart on dial.value(@scene)

    if not is_in_use { @held = none }
  }
}

// The controls that vary one step of the working.
pub view StepSliders(slot: Slot, step: Step) {
  live scene = board.scene_in(slot)
  live shown = dials_for(@scene, step)

  for dial in @shown key dial {
    <Slider slot={slot} dial={dial}/>
  }
  <div class="zeroes">
    for dial in @shown key dial {
      label = zero_label(dial) else continue
      <button
        class="small"
        disabled={dial.value(@scene) == 0}
        on.click={board.add_to_step(slot, dial.turn(@scene, 0))}
      >
        {label}
      </button>
    }
  </div>
}
