// The overhead camera.
import vectors { vec2 }
import ./labels { Patch }
import ./points { Point, eye_point, picture_width, point, spot_point }
import ../rules/pass { ball_at }
import ../rules/pitch { Time, far_touchline, goal_line, rear_edge }
import ../rules/scene { Piece, Scene, last_lane }

// `middle` is the x that's in the middle of the picture, and `scale` is in picture units to the
// centimetre. The assistant's lanes are always along the bottom.
pub data Plan { middle: F64, scale: F64, height: F64 }

const bottom_edge = -F64(last_lane + 40)

// This much of the picture is kept below the lanes, for the key to their shading.
const footer = 24.0

pub fn Plan.to_screen(self, at: Point) -> Point {
  vec2(
    picture_width / 2.0 + (at.x - @middle) * @scale,
    @height - footer - (at.y - bottom_edge) * @scale,
  )
}

pub fn Plan.locate(self, scene: Scene, piece: Piece, time: Time) -> Point {
  @to_screen(on_grass(scene, piece, time))
}

// The passer's counter is drawn this far to the left of where the ball is played from.
pub const passer_gap = 18.0

// The room that the counters take up.
pub fn Plan.counters(self, scene: Scene, time: Time) -> List<Patch> {
  passer = @to_screen(spot_point(scene.play.ball)) - vec2(passer_gap, 0.0)
  middles = scene.pieces().map(piece => @locate(scene, piece, time)) + [passer]
  middles.map(middle => Patch { middle, reach: vec2(14.0, 14.0) })
}

fn on_grass(scene: Scene, piece: Piece, time: Time) -> Point {
  match piece {
    :attacker(index) => spot_point(scene.play.attackers[index].at(time))
    :defender(index) => spot_point(scene.play.defenders[index].at(time))
    :ball => spot_point(ball_at(scene.play, time))
    :assistant => eye_point(scene.assistant.at(time))
  }
}

// How far a move across the picture goes on the grass.
pub fn Plan.to_grass(self, move: Point) -> Point { vec2(move.x / @scale, -move.y / @scale) }

pub fn Plan.close_up(scene: Scene, height: F64) -> Plan { fit(pieces(scene), height) }

pub fn Plan.wide(height: F64) -> Plan {
  fit([point(rear_edge, 0), point(goal_line, far_touchline)], height)
}

// Whether every piece is far enough inside the picture to be picked up.
pub fn Plan.shows_all(self, scene: Scene) -> Bool {
  border = 14.0
  pieces(scene)
    .map(it => @to_screen(it))
    .all(it => border <= it.x <= picture_width - border and it.y >= border)
}

// The steps of the working are shown at the kick and at the glance.
fn pieces(scene: Scene) -> List<Point> {
  delay = scene.assistant.delay
  scene.pieces().flat_map(piece => [on_grass(scene, piece, 0), on_grass(scene, piece, delay)])
}

fn fit(wanted: [Point], height: F64) -> Plan {
  padding = 350.0
  least_width = 3000.0
  var low = wanted[0], high = wanted[0]
  for at in wanted { (low, high) = (low.min(at), high.max(at)) }

  width = max(high.x - low.x + 2.0 * padding, least_width)
  depth = high.y + padding - bottom_edge
  scale = min(picture_width / width, (height - footer) / depth)

  // Any width to spare goes to the pitch, and not to the ground behind the goal.
  rightmost = F64(goal_line) + padding - picture_width / scale / 2.0
  Plan { middle: min((low.x + high.x) / 2.0, rightmost), scale, height }
}
