// The parts of the overhead picture that can be picked up.
import ./pieces { Counter, PieceShape }
import ../drawing/dragging { arrow_tip, nudge }
import ../drawing/plan { passer_gap }
import ../drawing/points { Point, arrow, path, translate }
import ../rules/changes { Change }
import ../rules/pass { passer_shirt }
import ../rules/pitch { grid }
import ../rules/scene { Piece, Scene, lane_width }
import ../words

pub view Movable(
  scene: Scene,
  piece: Piece,
  at: Point,
  is_selected: Bool,
  on.press: PointerEvent,
  on.select,
  on.change: Change,
) {
  fn use_key(press: KeyEvent) {
    along = if press.shift { 100 } else { grid }
    across = if piece == :assistant { lane_width } else { along }
    change: Change? = match press.key {
      "ArrowLeft" => nudge(scene, piece, -along, 0)
      "ArrowRight" => nudge(scene, piece, along, 0)
      "ArrowUp" => nudge(scene, piece, 0, across)
      "ArrowDown" => nudge(scene, piece, 0, -across)
      "Enter" | " " => none
      else => return
    }

    // The focus alone mustn't select it, since Tab passes every piece on the way to the controls.
    if not press.repeat { on.select() }
    if change is some(move) { on.change(move) }
    press.prevent_default()

    // The page would take this key for the start of another gesture.
    press.stop_propagation()
  }

  // The empty on.pointermove keeps hold of the pointer. Its moves are handled by the picture.
  <g
    class="movable"
    class.selected={is_selected}
    transform={translate(at)}
    role="button"
    tabindex="0"
    aria-label={words.piece_name(scene, piece)}
    aria-description="Drag it, or move it with the arrow keys. Enter selects it."
    on.pointerdown={on.press(event)}
    on.pointermove={}
    on.click={on.select()}
    on.keydown={use_key(event)}
  >
    <circle class="reach" r="18"/>
    <PieceShape scene={scene} piece={piece}/>
  </g>
}

// `ball` is where the ball is played from.
pub view Passer(ball: Point, on.press: PointerEvent) {
  <g
    class="movable passer"
    tabindex="-1"
    transform="{translate(ball)} translate({-passer_gap} 0)"
    on.pointerdown={on.press(event)}
    on.pointermove={}
  >
    <Counter shirt={passer_shirt} kit={:attacker}/>
  </g>
}

// Joins a piece to where it is at the kick.
pub view Trail(from: Point, to: Point) {
  if from == to { return }
  <path class="trail" d={path([from, to])}/>
  <circle class="ring" cx={from.x} cy={from.y} r="3"/>
}

pub view RunArrow(scene: Scene, piece: Piece, at: Point) {
  if scene.run(piece) != (0, 0) {
    <path class="run" d={arrow(at, at + arrow_tip(scene, piece))}/>
  }
}

// It takes the focus when it's pressed, so that Escape can cancel its drag.
pub view RunHandle(scene: Scene, piece: Piece, at: Point, on.press: PointerEvent) {
  if piece == :ball { return }
  <g
    class="run-handle"
    tabindex="-1"
    transform={translate(at + arrow_tip(scene, piece))}
    on.pointerdown={on.press(event)}
    on.pointermove={}
  >
    <title>"Drag to set the run"</title>
    <circle class="reach" r="16"/>
    <circle class="ring" r="8"/>
  </g>
}
