// What's mown and painted on the grass, as lists of points for either camera to draw.
import vectors { vec2 }
import ./points { Point, point }
import ../rules/pitch { far_touchline, goal_line }

const centre = far_touchline / 2
const stripe_width = goal_line / 10

pub const near_post = centre - 366
pub const far_post = centre + 366

pub const grass = rectangle(-goal_line, 0, goal_line, far_touchline)

pub const stripes: List<List<Point>> = List.filled_by(10, index => stripe(index))

pub const lines: List<List<Point>> = [
  grass,
  [point(0, 0), point(0, far_touchline)],
  arc(0, 915.0, 0.0, 360.0),
  rectangle(goal_line - 1650, near_post - 1650, goal_line, far_post + 1650),
  rectangle(goal_line - 550, near_post - 550, goal_line, far_post + 550),
  rectangle(goal_line, near_post, goal_line + 150, far_post),
  arc(goal_line - 1100, 915.0, 127.0, 233.0),
  arc(goal_line - 1100, 10.0, 0.0, 360.0),
]

pub fn rectangle(left: Int, near: Int, right: Int, far: Int) -> List<Point> {
  [point(left, near), point(right, near), point(right, far), point(left, far), point(left, near)]
}

fn stripe(index: Int) -> List<Point> {
  left = 2 * index * stripe_width - goal_line
  rectangle(left, 0, left + stripe_width, far_touchline)
}

// Part of a circle whose centre is midway between the touchlines. The angles are in degrees.
fn arc(x: Int, radius: F64, from: F64, to: F64) -> List<Point> {
  sides = 48
  List.filled_by(sides + 1, corner => {
    angle = (from + (to - from) * F64(corner) / F64(sides)).to_radians()
    point(x, centre) + vec2(angle.cos(), angle.sin()) * radius
  })
}
