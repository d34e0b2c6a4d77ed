// Where each measurement goes in a picture, with its label clear of the players.
import vectors { vec2 }
import ./camera { Camera }
import ./diagram { Span }
import ./points { Point, picture_width, point }

// A part of the picture that has to stay in view. `reach` is half of its width and of its height.
pub data Patch { middle: Point, reach: Point }

const label_reach = vec2(40.0, 14.0)

// The arrow runs from `start` to `end`, which are above or below `from` and `to` on the grass.
pub data Gauge { amount: Int, from: Point, to: Point, start: Point, end: Point, label: Point }

// `amounts` has a figure for each span. `lift` is how far up the picture the first is set.
pub fn lay_out(
  spans: [Span],
  amounts: [Int],
  camera: Camera,
  lift: F64,
  players: [Patch],
  height: F64,
) -> List<Gauge> {
  var gauges = List<Gauge>()
  for row, span in spans {
    from = camera.to_screen(point(span.from, span.y)) else continue
    to = camera.to_screen(point(span.to, span.y)) else continue
    highest = min(from.y, to.y)
    is_below = row > 0 or highest - lift < 32.0
    level = if is_below { max(from.y, to.y) + 26.0 } else { highest - lift }
    wanted = vec2((from.x + to.x) / 2.0, if is_below { level + 20.0 } else { level - 19.0 })
    taken = gauges.map(it => Patch { middle: it.label, reach: label_reach }) + players
    gauges.push(Gauge {
      amount: amounts[row],
      from,
      to,
      start: vec2(from.x, level),
      end: vec2(to.x, level),
      label: nearest_room(wanted, taken, height),
    })
  }

  gauges
}

// If there's no room anywhere, as when one player fills the view, the label stays where it's
// wanted.
fn nearest_room(wanted: Point, taken: [Patch], height: F64) -> Point {
  start = within_picture(wanted, height)
  if is_clear(start, taken) { return start }

  // Each way, the nearest place is level with the start, or just past the edge of a patch.
  edges = taken.flat_map(it => {
    gap = it.reach + label_reach + vec2(0.5, 0.5)
    [it.middle - gap, it.middle + gap]
  }) + [start]

  edges
      .flat_map(across => edges.map(down => within_picture(vec2(across.x, down.y), height)))
      .filter(it => is_clear(it, taken))
      .min_by(it => (it - start).length())
    else start
}

fn within_picture(label: Point, height: F64) -> Point {
  label.max(label_reach).min(vec2(picture_width, height) - label_reach)
}

fn is_clear(label: Point, taken: [Patch]) -> Bool {
  taken.all(
    it => (label.x - it.middle.x).abs() >= it.reach.x + label_reach.x
      or (label.y - it.middle.y).abs() >= it.reach.y + label_reach.y
  )
}
