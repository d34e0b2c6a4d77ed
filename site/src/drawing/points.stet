// The rules use whole centimetres, and the pictures use these, both on the grass and on the screen.
import vectors { Vec2, vec2 }
import ../rules/pitch { Spot }
import ../rules/scene { Eye }

pub type Point = Vec2<F64>

// Both pictures are this wide, in their own units.
pub const picture_width = 500.0

pub fn point(x: Int, y: Int) -> Point { vec2(F64(x), F64(y)) }

pub fn spot_point(spot: Spot) -> Point { point(spot.x, spot.y) }

pub fn eye_point(eye: Eye) -> Point { point(eye.x, -eye.back) }

pub fn coordinates(at: Point) -> Text { "{at.x.to_fixed(1)} {at.y.to_fixed(1)}" }

pub fn translate(to: Point) -> Text { "translate({coordinates(to)})" }

// An SVG path through the points.
pub fn path(points: [Point]) -> Text {
  if points.is_empty() { "" } else { "M" + points.map(coordinates).join("L") }
}

// An SVG path for a straight arrow, whose head shrinks to suit a short one.
pub fn arrow(from: Point, to: Point) -> Text {
  back = (from - to).normalize_or_zero() * min((from - to).length(), 7.0)
  side = back.perpendicular() * 0.7
  path([from, to]) + path([to + back + side, to, to + back - side])
}
