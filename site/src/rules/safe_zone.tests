import ./lessons { Lesson }
import ./pitch { Spot }
import ./samples { sample }
import ./scene { Player }

// The good stretch and the lucky ones, in the lane that's 1 m outside the touchline.
fn lane(scene: Scene) -> ((Int, Int)?, List<(Int, Int)>) {
  (good_stretch(scene, 100).map(ends), lucky_stretches(scene, 100).map(ends))
}

fn ends(stretch: Stretch) -> (Int, Int) { (stretch.first, stretch.last) }

// Short of 16.17 m, the angle is so bad that even the goalkeeper seems to be behind the attacker.
test "an attacker who's 0.5 m onside and twice as far away allows 0.5 m of drift" {
  scene = sample(Assistant { eye: Eye { x: 0 } })
  expect lane(scene) == (some((340, 365)), [(162, 339)])
}

test "a late glance moves the edge of the zone" {
  scene = sample(Assistant { eye: Eye { x: 0 }, speed: -200, delay: 200 })
  expect lane(scene) == (none, [(199, 347)])
}

test "a defender on the far side gives a second lucky stretch" {
  var scene = sample(Assistant { eye: Eye { x: 0 } })
  scene.play.defenders.push(Player { shirt: 5, spot: Spot { x: 3000, y: 3900 } })
  expect lane(scene) == (some((340, 365)), [(162, 339), (410, 525)])
}

test "good places end at 2 m from the line, or at the first wrong call" {
  expect lane(Lesson.wrong_angle.scene()) == (some((300, 330)), [(44, 299), (437, 525)])
}

test "if the call from in line is wrong, even a right one from within 2 m is lucky" {
  expect lane(Lesson.two_wrongs.scene()) == (none, [(113, 304), (517, 525)])
}

test "good places are measured from the ball, when that sets the line" {
  expect lane(Lesson.behind_ball.scene()) == (some((424, 464)), [(417, 423), (465, 525)])
}

test "good places stop at the halfway line and the goal line" {
  var scene = Lesson.own_half.scene()
  scene.assistant.delay = 0
  expect lane(scene) == (some((0, 20)), [(21, 525)])
  scene.play.ball.x = goal_line
  expect lane(scene) == (some((505, 525)), [(0, 504)])
}
