// What the assistant sees. Nothing is painted across the pitch where a defender stands, so the
// assistant's own line of sight through him has to serve, and it's only square to the touchline
// when the two are level.
import ./law { Line, Marker }
import ./pitch { Across, Spot, Time, divide_rounding }
import ./scene { Eye, Play, Scene }

// The picture at one moment. `line` is where the offside line seems to pass the attacker.
pub data Sight { eye: Eye, attacker: Spot, line: Line }

pub fn Sight.margin(self) -> Int { @attacker.x - @line.x }

// Follows the line of sight through a spot to `y` across the pitch, and gives its x there.
pub fn seen_x(eye: Eye, spot: Spot, y: Across) -> Int {
  // It's on that straight line, to within half a centimetre.
  spec miss = (result - eye.x) * (spot.y + eye.back) - (spot.x - eye.x) * (y + eye.back)
  claim -(spot.y + eye.back) <= 2 * miss <= spot.y + eye.back

  // Nothing seems to cross from one side of the assistant to the other.
  claim if spot.x >= eye.x { result >= eye.x }
  claim if spot.x <= eye.x { result <= eye.x }

  // Even the flattest line of sight ends within 20 km, so no sum of margins can overflow.
  claim -2_000_000 <= result <= 2_000_000

  eye.x + divide_rounding((spot.x - eye.x) * (y + eye.back), spot.y + eye.back)
}

// What it means for the receiver to look `margin` offside at a moment. The assistant and all the
// players are where their runs have taken them by then, and the ball is where it was played from.
// It's kept apart from `look`, which it checks.
pub spec fn is_seen_margin(margin: Int, scene: Scene, time: Time) -> Bool {
  eye = scene.assistant.at(time)
  receiver = scene.play.attackers[scene.play.receiver].at(time)
  law.is_margin(
    margin,
    receiver.x,
    scene.play.defenders.map(it => seen_x(eye, it.at(time), receiver.y)),
    seen_x(eye, scene.play.ball, receiver.y),
  )
}

// The assistant applies the law faultlessly, but to where things seem to be. The ball counts from
// where it was played, and the halfway line is painted, so it's never seen in the wrong place.
pub fn look(scene: Scene, time: Time) -> Sight {
  spec true_line = scene.play.line().x
  spec is_perfect = time == 0 and scene.assistant.eye.x == true_line
  claim if is_perfect { result.line.x == true_line }

  // These hold for every assistant, at every moment.
  claim result.eye == scene.assistant.at(time)
  claim result.attacker == scene.play.attackers[scene.play.receiver].at(time)
  claim is_seen_margin(result.margin(), scene, time)

  // The line runs through the thing that's said to set it.
  claim result.line.x == match result.line.marker {
    :defender(index) => seen_x(result.eye, scene.play.defenders[index].at(time), result.attacker.y)
    :ball => seen_x(result.eye, scene.play.ball, result.attacker.y)
    :halfway => 0
  }

  eye = scene.assistant.at(time)
  attacker = scene.play.attacker().at(time)
  defenders = scene.play.defenders.map(it => seen_x(eye, it.at(time), attacker.y))
  ball = seen_x(eye, scene.play.ball, attacker.y)
  proof if is_perfect {
    law.line_stays(
      scene.play.defenders.map(it => it.spot.x),
      scene.play.ball.x,
      defenders,
      ball,
      eye.x,
    )
  }

  Sight { eye, attacker, line: law.offside_line(defenders, ball) }
}

// Where the thing that sets a line is. The halfway line isn't at any one spot.
pub fn marker_spot(play: Play, marker: Marker, time: Time) -> Spot? {
  match marker {
    :defender(index) => play.defenders[index].at(time)
    :ball => play.ball
    :halfway => none
  }
}

// A margin depends only on where the eye, the receiver, the defenders and the ball are.
pub proof fn same_places_look_the_same(one: Scene, time: Time, other: Scene, other_time: Time) {
  require one.assistant.at(time) == other.assistant.at(other_time)
  require one.play.attacker().at(time) == other.play.attacker().at(other_time)
  require one.play.ball == other.play.ball
  require one.play.defenders.size == other.play.defenders.size
  require every i, defender in one.play.defenders {
    defender.at(time) == other.play.defenders[i].at(other_time)
  }

  claim look(one, time).margin() == look(other, other_time).margin()

  (eye, y) = (one.assistant.at(time), one.play.attacker().at(time).y)
  prove one.play.defenders.map(it => seen_x(eye, it.at(time), y))
    == other.play.defenders.map(it => seen_x(eye, it.at(other_time), y))
}

// The figure never contradicts the view. This goes by left and right alone, with no projection.
// Either side allows level, since a margin is rounded to the centimetre.
pub proof fn the_margin_agrees_with_the_view(scene: Scene, time: Time) {
  spec margin = look(scene, time).margin()
  claim if looks_onside(scene, time) { margin <= 0 } else { margin >= 0 }

  eye = scene.assistant.at(time)
  attacker = scene.play.attacker().at(time)
  seen_on_its_own_side(eye, scene.play.ball, attacker)
  prove every defender in scene.play.defenders {
    is_on_its_own_side(eye, defender.at(time), attacker)
  } by {
    seen_on_its_own_side(eye, defender.at(time), attacker)
  }
}

spec fn looks_onside(scene: Scene, time: Time) -> Bool {
  eye = scene.assistant.at(time)
  receiver = scene.play.attackers[scene.play.receiver].at(time)
  defenders = scene.play.defenders
  is_covered = any i in 0..defenders.size {
    any j in 0..defenders.size {
      i != j
        and covers(eye, defenders[i].at(time), receiver)
        and covers(eye, defenders[j].at(time), receiver)
    }
  }

  receiver.x <= 0 or covers(eye, scene.play.ball, receiver) or is_covered
}

// Whether a spot is on the same line of sight as the attacker, or to the goal side of it.
spec fn covers(eye: Eye, spot: Spot, attacker: Spot) -> Bool {
  (spot.x - eye.x) * (attacker.y + eye.back) >= (attacker.x - eye.x) * (spot.y + eye.back)
}

spec fn is_on_its_own_side(eye: Eye, spot: Spot, attacker: Spot) -> Bool {
  seen = seen_x(eye, spot, attacker.y)
  if covers(eye, spot, attacker) { seen >= attacker.x } else { seen <= attacker.x }
}

proof fn seen_on_its_own_side(eye: Eye, spot: Spot, attacker: Spot) {
  claim is_on_its_own_side(eye, spot, attacker)
}
