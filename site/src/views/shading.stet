// Shades the assistant's lanes by whether the call from there would be right.
import vectors { vec2 }
import ../drawing/camera { Camera }
import ../drawing/markings { rectangle }
import ../drawing/plan { Plan }
import ../drawing/points { Point, picture_width }
import ../rules/pitch { Time, goal_line, grid }
import ../rules/safe_zone { safe_stretches }
import ../rules/scene { Scene, lane_width, last_lane }
import ../words

// Each place is shaded halfway to its neighbours.
fn patch(from_x: Int, to_x: Int, inner_lane: Int, outer_lane: Int) -> List<Point> {
  rectangle(
    from_x - grid / 2,
    -outer_lane - lane_width / 2,
    to_x + grid / 2,
    -inner_lane + lane_width / 2,
  )
}

fn safe_patches(scene: Scene) -> List<List<Point>> {
  var patches = List<List<Point>>()
  for back in lane_width..=last_lane by lane_width {
    for stretch in safe_stretches(scene, back) {
      patches.push(patch(stretch.first * grid, stretch.last * grid, back, back))
    }
  }

  patches
}

// Moves a patch along its lanes, and cuts off whatever passes their ends.
fn slide(corners: [Point], run: Int) -> List<Point> {
  corners.map(it => vec2((it.x + F64(run)).clamp(F64(-grid / 2), F64(goal_line + grid / 2)), it.y))
}

pub view Shading(scene: Scene, time: Time, plan: Plan) {
  live camera = Camera.overhead(plan)
  live patches = safe_patches(scene)

  // The places are those at the kick, so they have to keep up with an assistant who's running.
  live run = scene.assistant.at(time).x - scene.assistant.eye.x

  <path class="unsafe" d={@camera.area(slide(patch(0, goal_line, lane_width, last_lane), @run))}/>
  <path class="safe" d={@patches.map(it => @camera.area(slide(it, @run))).join("")}/>
  <g class="legend" transform="translate({picture_width / 2.0} {plan.height - 22.0})">
    <rect x="-190" width="380" height="30" rx="8" fill="white"/>
    <circle class="safe" cx="-172" cy="11" r="6"/>
    <text x="-160" y="16">
      if @patches.is_empty() { "Right from nowhere" } else { "Right call from here" }
    </text>
    <circle class="unsafe" cx="16" cy="11" r="6"/>
    <text x="28" y="16">"Wrong call from here"</text>
  </g>
}

pub view Advice(scene: Scene) {
  <p class="advice">{words.advice(scene)}</p>
}
