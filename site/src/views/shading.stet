// Shades the assistant's lanes as good, right by luck or wrong.
import vectors { vec2 }
import ../drawing/camera { Camera }
import ../drawing/markings { rectangle }
import ../drawing/plan { Plan }
import ../drawing/points { Point, picture_width }
import ../rules/pitch { Time, goal_line, grid }
import ../rules/safe_zone { Stretch, good_stretch, lucky_stretches }
import ../rules/scene { Scene, Setback, lane_width, last_lane }
import ../state/board { Slot }
import ../state/figures
import ../words

// Each place is shaded halfway to its neighbours.
fn strip(from_x: Int, to_x: Int, inner_lane: Int, outer_lane: Int) -> List<Point> {
  rectangle(
    from_x - grid / 2,
    -outer_lane - lane_width / 2,
    to_x + grid / 2,
    -inner_lane + lane_width / 2,
  )
}

fn strips_of(stretches_in: fn(Setback) -> List<Stretch>) -> List<List<Point>> {
  var strips = List<List<Point>>()
  for back in lane_width..=last_lane by lane_width {
    for stretch in stretches_in(back) {
      strips.push(strip(stretch.first * grid, stretch.last * grid, back, back))
    }
  }

  strips
}

// Moves a strip along its lanes, and cuts off whatever passes their ends.
fn slide(corners: [Point], run: Int) -> List<Point> {
  corners.map(it => vec2((it.x + F64(run)).clamp(F64(-grid / 2), F64(goal_line + grid / 2)), it.y))
}

fn outline(strips: [List<Point>], run: Int, plan: Plan) -> Text {
  strips.map(it => Camera.overhead(plan).area(slide(it, run))).join("")
}

// The slot gives each picture's stripes an id of their own.
pub view Shading(slot: Slot, scene: Scene, time: Time, plan: Plan) {
  live lanes = [strip(0, goal_line, lane_width, last_lane)]
  live lucky = strips_of(back => lucky_stretches(scene, back))
  live good = strips_of(back => if good_stretch(scene, back) is some(it) { [it] } else { [] })

  // The places are those at the kick, so they have to keep up with an assistant who's running.
  live run = scene.assistant.at(time).x - scene.assistant.eye.x

  <pattern
    id="stripes-{Int(slot)}"
    width="6"
    height="6"
    patternUnits="userSpaceOnUse"
    patternTransform="rotate(45)"
  >
    <rect class="between-stripes" width="6" height="6"/>
    <rect class="stripe" width="2" height="6"/>
  </pattern>
  <path class="wrong" d={outline(@lanes, @run, plan)}/>
  <path class="lucky" fill="url(#stripes-{Int(slot)})" d={outline(@lucky, @run, plan)}/>
  <path class="good" d={outline(@good, @run, plan)}/>
  <g class="legend" transform="translate({picture_width / 2.0} {plan.height - 22.0})">
    <rect x="-235" width="470" height="30" rx="8" fill="white"/>
    <rect class="good" x="-225" y="4" width="22" height="15" rx="3"/>
    <text x="-197" y="17">"Good place"</text>
    <rect
      class="lucky"
      fill="url(#stripes-{Int(slot)})"
      x="-76"
      y="4"
      width="22"
      height="15"
      rx="3"
    />
    <text x="-48" y="17">"Right by luck"</text>
    <rect class="wrong" x="92" y="4" width="22" height="15" rx="3"/>
    <text x="120" y="17">"Wrong call"</text>
  </g>
}

pub view Advice(scene: Scene) {
  <p class="advice">{words.advice(scene, figures.precision)}</p>
}
