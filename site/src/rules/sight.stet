// What the assistant sees. Nothing is painted across the pitch where a defender stands, so the
// assistant's own line of sight through him has to serve, and it's only square to the touchline
// when the two are level.
import ./law { Line, Marker }
import ./pitch { Across, Spot, Time, divide_rounding }
import ./scene { Eye, Play, Scene }

// The picture at one moment. `line` is where the offside line seems to pass the attacker.
pub data Sight { eye: Eye, attacker: Spot, line: Line }

pub fn Sight.margin(self) -> Int { @attacker.x - @line.x }

// Follows the line of sight through a spot to `y` across the pitch, and gives its x there.
pub fn seen_x(eye: Eye, spot: Spot, y: Across) -> Int {
  // It's on that straight line, to within half a centimetre.
  spec miss = (result - eye.x) * (spot.y + eye.back) - (spot.x - eye.x) * (y + eye.back)
  claim -(spot.y + eye.back) <= 2 * miss <= spot.y + eye.back

  // Nothing seems to cross from one side of the assistant to the other.
  claim if spot.x >= eye.x { result >= eye.x }
  claim if spot.x <= eye.x { result <= eye.x }

  eye.x + divide_rounding((spot.x - eye.x) * (y + eye.back), spot.y + eye.back)
}

// The assistant applies the law faultlessly, but to where things seem to be. The ball counts from
// where it was played, and the halfway line is painted, so it's never seen in the wrong place.
pub fn look(scene: Scene, time: Time) -> Sight {
  spec true_line = scene.play.line().x
  spec is_perfect = time == 0 and scene.assistant.eye.x == true_line
  claim if is_perfect { result.line.x == true_line }

  eye = scene.assistant.at(time)
  attacker = scene.play.attacker().at(time)
  defenders = scene.play.defenders.map(it => seen_x(eye, it.at(time), attacker.y))
  ball = seen_x(eye, scene.play.ball, attacker.y)
  proof if is_perfect {
    law.line_stays(
      scene.play.defenders.map(it => it.spot.x),
      scene.play.ball.x,
      defenders,
      ball,
      eye.x,
    )
  }

  Sight { eye, attacker, line: law.offside_line(defenders, ball) }
}

// Where the thing that sets a line is. The halfway line isn't at any one spot.
pub fn marker_spot(play: Play, marker: Marker, time: Time) -> Spot? {
  match marker {
    :defender(index) => play.defenders[index].at(time)
    :ball => play.ball
    :halfway => none
  }
}
