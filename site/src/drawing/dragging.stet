// What a drag on the overhead picture means.
import vectors { vec2 }
import ./plan { Plan }
import ./points { Point, point }
import ../rules/changes { Change, is_to_assistant }
import ../rules/scene { Piece, Scene }

// A piece is moved by its body, and given a run by the tip of its arrow.
pub type Handle = body | arrow

// `scene` is how things stood at the press, and `pressed_at` is in the window's pixels.
pub data Drag { pointer: Int, pressed_at: Point, piece: Piece, handle: Handle, scene: Scene }

// An arrow is this long at a standstill, so that its tip is never hidden under its piece.
const resting_length = 24.0
const length_per_speed = 0.05

// Where the tip of a piece's arrow is, measured from the piece in the picture's units.
pub fn arrow_tip(scene: Scene, piece: Piece) -> Point {
  (along, across) = scene.run(piece)
  run = point(along, -across)
  (run.normalize() else vec2(1.0, 0.0)) * (resting_length + run.length() * length_per_speed)
}

// `moved` is how far the pointer has come since the press, in the picture's units.
pub fn Drag.change(self, moved: Point, plan: Plan) -> Change {
  claim is_to_assistant(result) == (@piece == :assistant)

  match @handle {
    :body => {
      step = plan.to_grass(moved)
      nudge(@scene, @piece, whole(step.x), whole(step.y))
    }
    :arrow => {
      tip = arrow_tip(@scene, @piece) + moved
      run = tip.normalize_or_zero() * (max(tip.length() - resting_length, 0.0) / length_per_speed)
      :run(@piece, whole(run.x), whole(-run.y))
    }
  }
}

pub fn nudge(scene: Scene, piece: Piece, along: Int, across: Int) -> Change {
  claim is_to_assistant(result) == (piece == :assistant)

  (x, y) = scene.position(piece)
  :place(piece, x + along, y + across)
}

fn whole(amount: F64) -> Int { amount.round().to_int_clamped(-1_000_000, 1_000_000) }
