// Everything that someone can do to a scene. A change asks for any number, and gets the nearest
// one that's allowed.
import ./pitch { Speed, Spot, Time, divide_rounding, goal_line, grid, top_speed }
import ./scene { Delay, Eye, PassSpeed, Piece, Player, Scene, lane_width, last_lane }
import ./squads { Team }

pub type Change =
  | place(piece: Piece, x: Int, y: Int)
  | run(piece: Piece, along: Int, across: Int)
  | delay(Delay)
  | pass_speed(PassSpeed)
  | pass_to(Size)
  | add(Team)
  | remove(Piece)

pub spec fn is_to_assistant(change: Change) -> Bool {
  change is :place(:assistant, _, _) | :run(:assistant, _, _) | :delay(_)
}

spec fn may_stand_at(piece: Piece, x: Int, y: Int) -> Bool {
  if piece == :assistant {
    0 <= x <= 5250 and -300 <= y <= -50 and x % 10 == 0 and y % 50 == 0
  } else {
    -2500 <= x <= 5250 and 0 <= y <= 6800 and x % 10 == 0 and y % 10 == 0
  }
}

spec fn may_run_at(piece: Piece, along: Int, across: Int) -> Bool {
  piece != :ball
    and (piece != :assistant or across == 0)
    and every speed in [along, across] { -1000 <= speed <= 1000 and speed % 10 == 0 }
}

pub fn apply(edit scene: Scene, change: Change) {
  // Nothing that's done to the assistant touches the play, or the verdict on it.
  claim if is_to_assistant(change) { identical(scene.play, old scene.play) }
  claim if is_to_assistant(change) { scene.play.verdict() == (old scene.play).verdict() }

  // The truth is settled at the kick, so no speed changes it.
  claim if change is :run(_, _, _) | :pass_speed(_) {
    scene.play.margin() == (old scene.play).margin()
  }

  // A piece goes where it's put, and runs as it's told to, if that's allowed.
  claim if change is :place(piece, x, y) and may_stand_at(piece, x, y) {
    scene.position(piece) == (x, y)
  }

  claim if change is :run(piece, along, across) and may_run_at(piece, along, across) {
    scene.run(piece) == (along, across)
  }

  claim if change is :delay(delay) { scene.assistant.delay == delay }
  claim if change is :pass_to(index) { scene.play.receiver == index }

  match change {
    :place(:attacker(index), x, y) => scene.play.attackers[index].spot = grid_spot(x, y)
    :place(:defender(index), x, y) => scene.play.defenders[index].spot = grid_spot(x, y)
    :place(:ball, x, y) => scene.play.ball = grid_spot(x, y)
    :place(:assistant, x, y) => scene.assistant.eye = grid_eye(x, y)
    :run(:attacker(index), along, across) =>
      set_run(edit scene.play.attackers[index], along, across)
    :run(:defender(index), along, across) =>
      set_run(edit scene.play.defenders[index], along, across)
    :run(:ball, _, _) => {}
    :run(:assistant, along, _) => scene.assistant.speed = allowed_speed(along)
    :delay(delay) => scene.assistant.delay = delay
    :pass_speed(speed) => scene.play.pass_speed = speed
    :pass_to(index) => scene.play.receiver = index
    :add(team) => squads.add(edit scene.play, team)
    :remove(piece) => squads.remove(edit scene.play, piece)
  }
}

fn set_run(edit player: Player, along: Int, across: Int) {
  player.along = allowed_speed(along)
  player.across = allowed_speed(across)
}

fn snap(amount: Int, step: Int) -> Int { divide_rounding(amount, step) * step }

fn grid_spot(x: Int, y: Int) -> Spot { Spot.nearest(snap(x, grid), snap(y, grid)) }

fn grid_eye(x: Int, y: Int) -> Eye {
  claim if 0 <= x <= goal_line and x % grid == 0 { result.x == x }

  Eye {
    x: snap(x, grid).clamp(0, goal_line),
    back: snap(-y, lane_width).clamp(lane_width, last_lane),
  }
}

// Speeds are shown to a tenth of a metre a second, so they're kept to that.
fn allowed_speed(speed: Int) -> Speed { snap(speed, 10).clamp(-top_speed, top_speed) }
