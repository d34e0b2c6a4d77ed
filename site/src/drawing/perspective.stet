// The camera at the assistant's eye. It turns but never tilts, so everything on one line of sight
// is drawn on one upright line, and what's further right is what looks nearer the goal.
import vectors { vec2 }
import ./points { Point, eye_point, picture_width, point, spot_point }
import ../rules/pitch { Time }
import ../rules/scene { Scene }
import ../rules/sight { look, marker_spot }

const eye_height = 170.0

// Anything nearer than this, in centimetres, is cut away.
const near_limit = 5.0

// `facing` has a length of 1, and `zoom` is the size on screen of a thing as large as it's distant.
pub data Perspective { eye: Point, facing: Point, zoom: F64, horizon: F64 }

// Faces midway between the attacker and the line that he's judged by, and zooms to hold both.
pub fn Perspective.of_assistant(scene: Scene, time: Time, height: F64) -> Perspective {
  sight = look(scene, time)
  eye = eye_point(sight.eye)
  to_attacker = bearing(spot_point(sight.attacker) - eye)
  to_line = bearing(point(sight.line.x, sight.attacker.y) - eye)
  ahead = (to_attacker + to_line) / 2.0
  spread = max((to_attacker - ahead).abs().tan(), 0.01)

  // The nearer of the two fills no more than about half of the picture's height.
  zoom = min(0.36 * picture_width / spread, 0.46 * height * nearest_subject(scene) / eye_height)
  Perspective { eye, facing: vec2(ahead.sin(), ahead.cos()), zoom, horizon: 0.38 * height }
}

fn bearing(towards: Point) -> F64 { towards.x.atan2(towards.y) }

// It's measured at the kick, so that the zoom holds still while the pass plays.
fn nearest_subject(scene: Scene) -> F64 {
  sight = look(scene, 0)
  marker = marker_spot(scene.play, sight.line.marker, 0) else sight.attacker
  eye = eye_point(sight.eye)
  min((spot_point(sight.attacker) - eye).length(), (spot_point(marker) - eye).length())
    .clamp(200.0, 2000.0)
}

pub fn Perspective.depth(self, at: Point) -> F64 { (at - @eye).dot(@facing) }

pub fn Perspective.can_see(self, at: Point) -> Bool { @depth(at) >= near_limit }

// Picture units to the centimetre, for something that can be seen.
pub fn Perspective.scale_at(self, at: Point) -> F64 { @zoom / @depth(at) }

pub fn Perspective.to_screen(self, at: Point, above: F64 = 0.0) -> Point {
  right = (at - @eye).cross(@facing)
  vec2(picture_width / 2.0, @horizon) + vec2(right, eye_height - above) * @scale_at(at)
}

// The parts of a line's segments that are in front of the eye.
pub fn Perspective.clip(self, through: [Point]) -> List<(Point, Point)> {
  var parts = List<(Point, Point)>()
  for index in 1..through.size {
    (from, to) = (through[index - 1], through[index])
    if @can_see(from) or @can_see(to) { parts.push((@cut_back(from, to), @cut_back(to, from))) }
  }

  parts
}

fn Perspective.cut_back(self, end: Point, other: Point) -> Point {
  if @can_see(end) { return end }
  end.mix(other, (near_limit - @depth(end)) / (@depth(other) - @depth(end)))
}
