// The pitch from above.
import ./ground { Ground }
import ./pieces { Ball, Counter, FlagCounter, defender_kit }
import ../drawing/plan { Plan }
import ../drawing/points { eye_point, picture_width, spot_point, translate }
import ../rules/scene { Scene }

pub view Overhead(scene: Scene, height: F64) {
  live plan = Plan.close_up(scene, height)

  <figure class="picture overhead">
    <figcaption><h2>"From above"</h2></figcaption>
    <svg viewBox="0 0 {picture_width} {height}" role="group" aria-label="The pitch from above">
      <Ground camera={:overhead(@plan)}/>
      for player in scene.play.defenders key player.shirt {
        <g transform={translate(@plan.to_screen(spot_point(player.spot)))}>
          <Counter shirt={player.shirt} kit={defender_kit(player.shirt)}/>
        </g>
      }
      for player in scene.play.attackers key player.shirt {
        <g transform={translate(@plan.to_screen(spot_point(player.spot)))}>
          <Counter shirt={player.shirt} kit={:attacker}/>
        </g>
      }
      <g transform={translate(@plan.to_screen(spot_point(scene.play.ball)))}><Ball/></g>
      <g transform={translate(@plan.to_screen(eye_point(scene.assistant.eye)))}><FlagCounter/></g>
    </svg>
  </figure>
}
