// The play through the assistant's eyes.
import ./footballer { Footballer }
import ./geometry { Lines, Measures }
import ./pieces { Ball }
import ./stadium { Stadium }
import ../drawing/cast { Actor, actors }
import ../drawing/perspective { Perspective }
import ../drawing/points { picture_width, spot_point, translate }
import ../rules/law
import ../rules/scene { Scene }
import ../rules/sight { look }
import ../rules/working { work_out }
import ../state/figures
import ../state/playback
import ../state/spotlight
import ../words

// A bare picture has no lines or figures, even for a screen reader, so it gives nothing away.
pub view Touchline(scene: Scene, height: F64, is_bare: Bool = false) {
  live time = playback.playhead.time(scene)
  live lens = Perspective.of_assistant(scene, @time, height)
  live sight = look(scene, @time)
  live working = work_out(scene)
  live cast = actors(scene.play, @time, @lens)
  live feet = @lens.to_screen(spot_point(@sight.attacker))
  live head = @lens.to_screen(spot_point(@sight.attacker), above: 190.0)
  live looks: Text = if is_bare {
    law.verdict(@sight.margin()).name
  } else {
    words.seen_margin(@sight.margin(), @working, figures.precision)
  }

  <figure class="picture touchline">
    <figcaption><h2>"From the touchline"</h2></figcaption>
    <svg
      viewBox="0 0 {picture_width} {height}"
      role="img"
      aria-label="{words.attacker_name(scene.play)} looks {@looks}"
    >
      <Stadium lens={@lens}/>
      if not is_bare {
        <Lines scene={scene} step={spotlight.step} time={@time} camera={:touchline(@lens)}/>
      }
      for index, actor in @cast key index {
        <Figure actor={actor} lens={@lens}/>
      }
      // A see-through copy of the receiver shows only where someone is in front of him.
      if @cast.first_where(it => it.is_receiver(scene.play)) is some(receiver) {
        <Figure actor={receiver} lens={@lens} is_ghost={true}/>
      }
      <path class="pointer" transform={translate(@head)} d="M0 -2l-7 -11h14Z"/>
      if not is_bare {
        <Measures
          scene={scene}
          step={spotlight.step}
          camera={:touchline(@lens)}
          lift={@feet.y - @head.y + 24.0}
          players={@cast.map(it => it.patch(@lens))}
          height={height}
        />
      }
    </svg>
    if not is_bare {
      <p class="key step-angle">
        <span>"Line of sight"</span><b>"Now looks {@looks}"</b>
      </p>
    }
  </figure>
}

view Figure(actor: Actor, lens: Perspective, is_ghost: Bool = false) {
  live placed = "{translate(lens.to_screen(actor.at))} scale({lens.scale_at(actor.at).to_fixed(3)})"

  match actor.role {
    :player(shirt, kit, pose) if is_ghost => <g class="see-through" transform={@placed}>
      <Footballer shirt={shirt} kit={kit} pose={pose}/>
    </g>
    :player(shirt, kit, pose) => <g class="player-{kit.name}-{shirt}" transform={@placed}>
      <Footballer shirt={shirt} kit={kit} pose={pose}/>
    </g>
    :ball => <g transform="{@placed} translate(0 -14) scale(2)"><Ball/></g>
  }
}
