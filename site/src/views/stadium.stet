// The backdrop to the view from the touchline.
import ./ground { Ground }
import ../drawing/markings { far_post, near_post }
import ../drawing/perspective { Perspective }
import ../drawing/points { Point, path, picture_width, point }
import ../rules/pitch { goal_line }

const stands = [point(-6400, -1500), point(-6400, 7600), point(6400, 7600), point(6400, -1500)]

const net = [
  point(goal_line, near_post),
  point(goal_line + 150, near_post),
  point(goal_line + 150, far_post),
  point(goal_line, far_post),
]

// An upright band along a line on the grass.
fn wall(lens: Perspective, along: [Point], bottom: F64, top: F64) -> Text {
  var panels = ""
  for (from, to) in lens.clip(along) {
    corners = [(from, bottom), (from, top), (to, top), (to, bottom)]
    panels += path(corners.map(((at, above)) => lens.to_screen(at, above: above)))
  }

  panels
}

pub view Stadium(lens: Perspective) {
  // The crowd and the clouds slide past as the assistant's head turns.
  live turn = -lens.facing.x.atan2(lens.facing.y) * lens.zoom
  var id = Random.below(1_000_000_000)

  <pattern id="crowd-{@id}" width="52" height="22" x={@turn} patternUnits="userSpaceOnUse">
    <rect class="seats" width="52" height="22"/>
    for seat in 0..10 {
      <circle
        class="fan-{seat * seat % 7 % 4}"
        cx={seat % 5 * 10 + seat / 5 * 5 + 3}
        cy={seat / 5 * 11 + 5}
        r="3"
      />
    }
  </pattern>
  <rect class="sky" width={picture_width} height={lens.horizon}/>
  for cloud in 0..3 {
    x = (@turn + F64(cloud) * 270.0).floor_mod(800.0) - 150.0
    <path
      class="cloud"
      d="M{x} {34 + cloud * 9}a11 11 0 0 1 12 -15a17 17 0 0 1 32 -3a12 12 0 0 1 19 18Z"
    />
  }
  <path fill="url(#crowd-{@id})" d={wall(lens, stands, 0.0, 750.0)}/>
  <path class="roof" d={wall(lens, stands, 750.0, 820.0)}/>
  <path class="boards" d={wall(lens, stands, 0.0, 230.0)}/>
  <Ground camera={:touchline(lens)}/>
  <path class="net" d={wall(lens, net, 0.0, 244.0)}/>
  <path class="posts" d={wall(lens, [net[0], net[3]], 0.0, 244.0)}/>
}
