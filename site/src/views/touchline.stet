// The play through the assistant's eyes.
import ./footballer { Footballer }
import ./pieces { Ball }
import ./stadium { Stadium }
import ../drawing/cast { Actor, actors }
import ../drawing/perspective { Perspective }
import ../drawing/points { picture_width, translate }
import ../rules/scene { Scene }
import ../state/playback

pub view Touchline(scene: Scene, height: F64) {
  live time = playback.playhead.time(scene)
  live lens = Perspective.of_assistant(scene, @time, height)

  <figure class="picture touchline">
    <figcaption><h2>"From the touchline"</h2></figcaption>
    <svg viewBox="0 0 {picture_width} {height}" role="img" aria-label="What the assistant sees">
      <Stadium lens={@lens}/>
      for index, actor in actors(scene.play, @time, @lens) key index {
        <Figure actor={actor} lens={@lens}/>
      }
    </svg>
  </figure>
}

view Figure(actor: Actor, lens: Perspective) {
  live placed = "{translate(lens.to_screen(actor.at))} scale({lens.scale_at(actor.at).to_fixed(3)})"

  match actor.role {
    :player(shirt, kit, pose) => <g class="player-{kit.name}-{shirt}" transform={@placed}>
      <Footballer shirt={shirt} kit={kit} pose={pose}/>
    </g>
    :ball => <g transform="{@placed} translate(0 -14) scale(2)"><Ball/></g>
  }
}
