// The moment of the pass that the pictures show.
import ../rules/pass { first_time, last_time }
import ../rules/pitch { Time }
import ../rules/scene { Scene }

// The glance is a case of its own, so that the pictures stay with it while the delay is varied.
pub type Playhead = glance | at(Time)

pub fn Playhead.time(self, scene: Scene) -> Time {
  match self {
    :glance => scene.assistant.delay
    :at(time) => time
  }
}

pub var playhead = Playhead.at(0)
pub var is_slow = true

// While the pass is playing, this is the moment to come back to afterwards.
var resting_place: Playhead? = none
pub live is_playing = @resting_place is not none

pub fn go_to(moment: Playhead) {
  @playhead = moment
  pause()
}

pub fn pause() { @resting_place = none }

pub fn play_or_pause() {
  if @is_playing { pause() } else { @resting_place = @playhead }
}

pub fn toggle_slow() { @is_slow = not @is_slow }

task play {
  run while @is_playing

  var time = F64(first_time)
  var last_frame = await Window.next_frame()
  while time <= F64(last_time) {
    @playhead = :at(time.to_int_clamped(first_time, last_time) / 10 * 10)
    now = await Window.next_frame()

    // A hidden tab gets no frames, so the gap is limited.
    time += min(now - last_frame, 100.0) * (if @is_slow { 0.4 } else { 1.0 })
    last_frame = now
  }

  if @resting_place is some(moment) { go_to(moment) }
}
