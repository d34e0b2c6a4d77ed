// Lights up a step of the working, in either picture.
import ../drawing/camera { Camera }
import ../drawing/diagram
import ../drawing/labels { Gauge, Patch, lay_out }
import ../drawing/points { arrow, path, translate }
import ../rules/pitch { Time }
import ../rules/scene { Scene }
import ../rules/working { Step }
import ../state/figures
import ../words

// What lies on the grass, under the players.
pub view Lines(scene: Scene, step: Step, time: Time, camera: Camera) {
  if step == :angle {
    <path class="triangles" d={camera.area(diagram.triangles(scene))}/>
  }
  if step == :glance {
    <path class="earlier-sight" d={camera.line(diagram.sight_line(scene, 0))}/>
  }
  <path
    class="true-line"
    class.lit={step is :truth | :angle}
    d={camera.line(diagram.true_line(scene))}
  />
  <path
    class="sight-line"
    class.lit={step != :truth}
    d={camera.line(diagram.sight_line(scene, time))}
  />
}

// The measurements. `lift` is how far up the picture they're set.
pub view Measures(
  scene: Scene,
  step: Step,
  camera: Camera,
  lift: F64,
  players: [Patch],
  height: F64,
) {
  live spans = diagram.spans(scene, step)
  live amounts = diagram.span_figures(scene, step, figures.precision)

  <g class="step-{step.name}">
    for row, gauge in lay_out(@spans, @amounts, camera, lift, players, height) key row {
      <Measure gauge={gauge}/>
    }
  </g>
}

view Measure(gauge: Gauge) {
  (start, end) = (gauge.start, gauge.end)

  <g class="measure">
    <path class="uprights" d={path([gauge.from, start]) + path([gauge.to, end])}/>
    <path class="leader" d={path([start.mix(end, 0.5), gauge.label])}/>
    <path class="halo" d={arrow(start, end)}/>
    <path class="arrow" d={arrow(start, end)}/>
    <g transform={translate(gauge.label)}>
      <rect x="-38" y="-12" width="76" height="23" rx="11.5"/>
      <text y="5">{words.signed_metres(gauge.amount, figures.precision)}</text>
    </g>
  </g>
}
