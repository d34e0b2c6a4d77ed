// A scene is a play, and an assistant referee who watches it. The truth is worked out from the play
// alone, which doesn't know that there is an assistant.
import json { Json }
import ./law { Line, Verdict }
import ./pitch { Speed, Spot, Time, distance_run, goal_line, grid }
import ./stopping { Course }

pub const most_attackers = 4
pub const most_defenders = 6
pub const longest_delay = 600

// The assistant stands in one of a few lanes outside the touchline.
pub const lane_width = 50
pub const last_lane = 300

pub type Shirt = Int where 1 <= it <= 11
pub type Delay = Int where 0 <= it <= longest_delay
pub type PassSpeed = Int where 1000 <= it <= 3000
pub type Setback = Int where lane_width <= it <= last_lane and it % lane_width == 0

// An assistant patrols from the halfway line to the goal line.
pub type Patrol = Int where 0 <= it <= goal_line

// Where the assistant looks from: how far along the touchline, and how far back from it.
pub data Eye { x: Patrol, back: Setback = 100 }

// A player is at `spot` when the ball is played, and runs in a straight line.
pub data Player { shirt: Shirt, spot: Spot, along: Speed = 0, across: Speed = 0 }
  where spot.is_on_grid()

pub data Assistant { eye: Eye, speed: Speed = 0, delay: Delay = 0 } where eye.x % grid == 0

pub data Play {
  attackers: List<Player>,
  receiver: Size = 0,
  defenders: List<Player>,
  ball: Spot,
  pass_speed: PassSpeed = 1800,
}
  where receiver < attackers.size <= most_attackers
    and 2 <= defenders.size <= most_defenders
    and ball.is_on_grid()

pub data Scene { play: Play, assistant: Assistant }

pub Eye is Json
pub Player is Json
pub Assistant is Json
pub Play is Json
pub Scene is Json

pub fn Player.course(self) -> Course { Course { from: @spot, along: @along, across: @across } }

pub fn Player.at(self, time: Time) -> Spot {
  claim stopping.is_on_line(@course(), result) and stopping.is_end_of_run(@course(), time, result)

  @course().at(time)
}

pub fn Assistant.at(self, time: Time) -> Eye {
  claim is_assistants_run(@eye.x, distance_run(@speed, time), result.x, 0, goal_line)
  claim result.back == @eye.back

  Eye { x: (@eye.x + distance_run(@speed, time)).clamp(0, goal_line), back: @eye.back }
}

// The assistant covers the whole distance, or else stops at the end of the patrol. A player's run
// is in stopping.stet.
spec fn is_assistants_run(from: Int, distance: Int, to: Int, low: Int, high: Int) -> Bool {
  to == from + distance or from + distance < to == low or from + distance > to == high
}

// The attacker whom the pass is for, and who is being judged.
pub fn Play.attacker(self) -> Player { @attackers[@receiver] }

pub fn Play.line(self) -> Line {
  // It's always somewhere that the assistant can stand level with.
  claim 0 <= result.x <= goal_line and result.x % grid == 0

  // What's said to set the line is on it.
  claim result.x == match result.marker {
    :defender(index) => @defenders[index].spot.x
    :ball => @ball.x
    :halfway => 0
  }

  law.offside_line(@defenders.map(it => it.spot.x), @ball.x)
}

pub fn Play.margin(self) -> Int {
  claim law.is_margin(
    result,
    @attackers[@receiver].spot.x,
    @defenders.map(it => it.spot.x),
    @ball.x,
  )

  @attacker().spot.x - @line().x
}

pub fn Play.verdict(self) -> Verdict {
  claim (result == :offside) == law.is_offside_position(
    @attackers[@receiver].spot.x,
    @defenders.map(it => it.spot.x),
    @ball.x,
  )

  law.verdict(@margin())
}

pub type Piece = attacker(Size) | defender(Size) | ball | assistant

// The assistant is outside the touchline, where y is negative.
pub fn Scene.position(self, piece: Piece) -> (Int, Int) {
  spot = match piece {
    :attacker(index) => @play.attackers[index].spot
    :defender(index) => @play.defenders[index].spot
    :ball => @play.ball
    :assistant => return (@assistant.eye.x, -@assistant.eye.back)
  }

  (spot.x, spot.y)
}

// A piece's speed along the pitch and across it. The ball lies still until it's played.
pub fn Scene.run(self, piece: Piece) -> (Int, Int) {
  match piece {
    :attacker(index) => (@play.attackers[index].along, @play.attackers[index].across)
    :defender(index) => (@play.defenders[index].along, @play.defenders[index].across)
    :ball => (0, 0)
    :assistant => (@assistant.speed, 0)
  }
}

pub fn Scene.pieces(self) -> List<Piece> {
  defenders = List.filled_by(@play.defenders.size, index => Piece.defender(index))
  attackers = List.filled_by(@play.attackers.size, index => Piece.attacker(index))
  defenders + attackers + [Piece.ball, Piece.assistant]
}

// How far the assistant is on the goal side of the offside line, as the ball is played.
pub fn Scene.offset(self) -> Int { @assistant.eye.x - @play.line().x }
