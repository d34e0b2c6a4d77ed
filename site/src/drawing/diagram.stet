// The geometry behind each step of the working, as shapes on the grass.
import ./points { Point, eye_point, point, spot_point }
import ../rules/pitch { Time, far_touchline }
import ../rules/rounding { Precision }
import ../rules/scene { Scene, last_lane }
import ../rules/sight { look, marker_spot }
import ../rules/working { Step, work_out }

// A distance along the pitch, at `y` across it. It adds `to - from` to the margin.
pub data Span { from: Int, to: Int, y: Int }

pub fn spans(scene: Scene, step: Step) -> List<Span> {
  claim result.sum(it => it.to - it.from) == work_out(scene).amount(step)

  line = scene.play.line().x
  kick = look(scene, 0)
  glance = look(scene, scene.assistant.delay)
  match step {
    :truth => [Span { from: line, to: kick.attacker.x, y: kick.attacker.y }]
    :angle => [Span { from: kick.line.x, to: line, y: kick.attacker.y }]
    :glance => {
      run = Span { from: kick.attacker.x, to: glance.attacker.x, y: glance.attacker.y }
      shift = Span { from: glance.line.x, to: kick.line.x, y: glance.attacker.y }
      if shift.from == shift.to { [run] } else { [run, shift] }
    }
    :apparent => [Span { from: glance.line.x, to: glance.attacker.x, y: glance.attacker.y }]
  }
}

// The figure on each span's label.
pub fn span_figures(scene: Scene, step: Step, precision: Precision) -> List<Int> {
  claim result.sum() == precision.round_working(work_out(scene)).amount(step)

  precision.round_parts(spans(scene, step).map(it => it.to - it.from), step, work_out(scene))
}

pub fn true_line(scene: Scene) -> List<Point> { across_at(scene.play.line().x) }

fn across_at(x: Int) -> List<Point> { [point(x, -last_lane), point(x, far_touchline)] }

// The line that the assistant judges by, from the eye to the far touchline.
pub fn sight_line(scene: Scene, time: Time) -> List<Point> {
  sight = look(scene, time)
  marker = marker_spot(scene.play, sight.line.marker, time) else return across_at(0)
  eye = eye_point(sight.eye)
  [
    eye,
    eye.mix(
      spot_point(marker),
      F64(far_touchline + sight.eye.back) / F64(marker.y + sight.eye.back),
    ),
  ]
}

// The two similar triangles between the line of sight and a square line, which meet at the marker.
pub fn triangles(scene: Scene) -> List<Point> {
  sight = look(scene, 0)
  marker = marker_spot(scene.play, sight.line.marker, 0) else return []
  eye = eye_point(sight.eye)
  y = sight.attacker.y
  [eye, point(sight.line.x, y), point(marker.x, y), point(marker.x, -sight.eye.back), eye]
}
