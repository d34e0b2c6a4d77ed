// Which step of the working is lit up.
import ./playback
import ../rules/working { Step }

pub var step = Step.angle

// The pictures go to the moment that the step is about.
pub fn light(lit: Step) {
  @step = lit
  playback.go_to(if lit is :truth | :angle { :at(0) } else { :glance })
}
