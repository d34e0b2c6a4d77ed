import icons { Icon }
import ../rules/pass { first_time, last_time }
import ../rules/scene { Scene }
import ../state/playback
import ../words

fn percent_along(time: Int) -> F64 { F64(time - first_time) * 100.0 / F64(last_time - first_time) }

pub view Timeline(scene: Scene) {
  live time = playback.playhead.time(scene)

  <section class="panel timeline" aria-label="The pass">
    <button class="primary play" on.click={playback.play_or_pause()}>
      if playback.is_playing {
        <Icon name={icons.pause}/> "Pause"
      } else {
        <Icon name={icons.play}/> "Play"
      }
    </button>
    <div class="track">
      kick = percent_along(0)
      glance = percent_along(scene.assistant.delay)
      <div class="marks">
        <button class="plain kick" style.right="{100.0 - kick}%" on.click={playback.go_to(:at(0))}>
          "Kick"
        </button>
        <span class="delay" style.left="{kick}%" style.width="{glance - kick}%"></span>
        <button class="plain glance" style.left="{glance}%" on.click={playback.go_to(:glance)}>
          "Glance"
        </button>
      </div>
      <input
        type="range"
        aria-label="Scrub through the pass"
        aria-valuetext={words.moment(@time)}
        min={first_time}
        max={last_time}
        step="10"
        value={@time}
        on.input={playback.go_to(:at(value))}
      />
    </div>
    <span class="moment">{words.moment(@time)}</span>
    <button class="small" aria-pressed={playback.is_slow} on.click={playback.toggle_slow()}>
      "Slow motion"
    </button>
  </section>
}
