// What's lit up in the pictures.
import ./playback
import ../rules/working { Step }

pub var step = Step.angle
pub var shows_safe_zone = false

pub fn toggle_safe_zone() { @shows_safe_zone = not @shows_safe_zone }

// The pictures go to the moment that the step is about.
pub fn light(lit: Step) {
  @step = lit
  playback.go_to(if lit is :truth | :angle { :at(0) } else { :glance })
}
