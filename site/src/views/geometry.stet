// Lights up a step of the working, in either picture.
import vectors { vec2 }
import ../drawing/camera { Camera }
import ../drawing/diagram { Span }
import ../drawing/points { Point, arrow, path, picture_width, point, translate }
import ../rules/pitch { Time }
import ../rules/scene { Scene }
import ../rules/working { Step }
import ../words

// What lies on the grass, under the players.
pub view Lines(scene: Scene, step: Step, time: Time, camera: Camera) {
  if step == :angle {
    <path class="triangles" d={camera.area(diagram.triangles(scene))}/>
  }
  if step == :glance {
    <path class="earlier-sight" d={camera.line(diagram.sight_line(scene, 0))}/>
  }
  <path
    class="true-line"
    class.lit={step is :truth | :angle}
    d={camera.line(diagram.true_line(scene))}
  />
  <path
    class="sight-line"
    class.lit={step != :truth}
    d={camera.line(diagram.sight_line(scene, time))}
  />
}

// The measurements, which go over the players. `lift` is how far up the picture they're set.
pub view Measures(scene: Scene, step: Step, camera: Camera, lift: F64) {
  <g class="step-{step.name}">
    for row, span in diagram.spans(scene, step) key row {
      <Measure span={span} camera={camera} lift={lift} is_second={row > 0}/>
    }
  </g>
}

view Measure(span: Span, camera: Camera, lift: F64, is_second: Bool) {
  from = camera.to_screen(point(span.from, span.y)) else return
  to = camera.to_screen(point(span.to, span.y)) else return
  highest = min(from.y, to.y)

  is_below = is_second or highest - lift < 32.0
  level = if is_below { max(from.y, to.y) + 26.0 } else { highest - lift }
  label_level = if is_below { level + 20.0 } else { level - 19.0 }
  (start, end) = (vec2(from.x, level), vec2(to.x, level))
  label = vec2(((from.x + to.x) / 2.0).clamp(40.0, picture_width - 40.0), label_level)

  <g class="measure">
    <path class="uprights" d={path([from, start]) + path([to, end])}/>
    <path class="halo" d={arrow(start, end)}/>
    <path class="arrow" d={arrow(start, end)}/>
    <g transform={translate(label)}>
      <rect x="-38" y="-12" width="76" height="23" rx="11.5"/>
      <text y="5">{words.signed_metres(span.to - span.from)}</text>
    </g>
  </g>
}
