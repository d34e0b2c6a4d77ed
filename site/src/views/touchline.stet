// The play through the assistant's eyes.
import ./footballer { Footballer }
import ./geometry { Lines, Measures }
import ./pieces { Ball }
import ./stadium { Stadium }
import ../drawing/cast { Actor, actors }
import ../drawing/perspective { Perspective }
import ../drawing/points { picture_width, spot_point, translate }
import ../rules/scene { Scene }
import ../rules/sight { look }
import ../state/playback
import ../state/spotlight
import ../words

pub view Touchline(scene: Scene, height: F64) {
  live time = playback.playhead.time(scene)
  live lens = Perspective.of_assistant(scene, @time, height)
  live sight = look(scene, @time)
  live over_heads = @lens.to_screen(spot_point(@sight.attacker)).y - @lens.horizon + 34.0

  <figure class="picture touchline">
    <figcaption><h2>"From the touchline"</h2></figcaption>
    <svg viewBox="0 0 {picture_width} {height}" role="img" aria-label="What the assistant sees">
      <Stadium lens={@lens}/>
      <Lines scene={scene} step={spotlight.step} time={@time} camera={:touchline(@lens)}/>
      for index, actor in actors(scene.play, @time, @lens) key index {
        <Figure actor={actor} lens={@lens}/>
      }
      <Measures scene={scene} step={spotlight.step} camera={:touchline(@lens)} lift={@over_heads}/>
    </svg>
    <p class="key step-angle">
      <span>"Line of sight"</span><b>"Now looks {words.margin(@sight.margin())}"</b>
    </p>
  </figure>
}

view Figure(actor: Actor, lens: Perspective) {
  live placed = "{translate(lens.to_screen(actor.at))} scale({lens.scale_at(actor.at).to_fixed(3)})"

  match actor.role {
    :player(shirt, kit, pose) => <g class="player-{kit.name}-{shirt}" transform={@placed}>
      <Footballer shirt={shirt} kit={kit} pose={pose}/>
    </g>
    :ball => <g transform="{@placed} translate(0 -14) scale(2)"><Ball/></g>
  }
}
