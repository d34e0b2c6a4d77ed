import icons { Icon }
import ./range_field { RangeField }
import ../rules/pass { first_time, last_time }
import ../rules/scene { Scene }
import ../state/playback
import ../state/screens
import ../words

fn percent_along(time: Int) -> F64 { F64(time - first_time) * 100.0 / F64(last_time - first_time) }

// With more than one scene, it marks the latest of their glances.
pub view Timeline(scenes: [Scene]) {
  live delay = scenes.map(it => it.assistant.delay).max() else 0
  live times = scenes.map(it => playback.playhead.time(it))
  live time = @times.max() else 0
  live moment: Text = if @times.min() == @time {
    words.moment(@time)
  } else {
    "At each one’s glance"
  }

  var before_press = playback.playhead

  <section class="panel timeline" aria-label="The pass">
    <button class="primary play" on.click={screens.play_or_stop()}>
      if playback.is_playing and screens.is_asking {
        <Icon name={icons.square}/> "Stop"
      } else if playback.is_playing {
        <Icon name={icons.pause}/> "Pause"
      } else {
        <Icon name={icons.play}/> "Play"
      }
    </button>
    if not screens.is_asking {
      <div class="track">
        kick = percent_along(0)
        glance = percent_along(@delay)
        <div class="marks">
          <button
            class="plain kick"
            style.right="{100.0 - kick}%"
            on.click={playback.go_to(:at(0))}
          >
            "Kick"
          </button>
          <span class="delay" style.left="{kick}%" style.width="{glance - kick}%"></span>
          <button class="plain glance" style.left="{glance}%" on.click={playback.go_to(:glance)}>
            "Glance"
          </button>
        </div>
        <RangeField
          label="Scrub through the pass"
          reading={@moment}
          limits={(first_time, last_time)}
          at={@time}
          on.slide={playback.go_to(:at(value))}
          on.press={@before_press = playback.playhead}
          on.scroll={if not playback.is_playing { playback.go_to(@before_press) }}
        />
      </div>
    }
    <span class="moment">{@moment}</span>
    <button class="small" aria-pressed={playback.is_slow} on.click={playback.toggle_slow()}>
      "Slow motion"
    </button>
  </section>
}
