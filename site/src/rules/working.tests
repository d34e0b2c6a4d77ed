import ./pitch { Spot }
import ./samples { AnyScene, sample }
import ./scene { Eye, Player }

test "standing goal-side makes a far attacker look offside" {
  working = work_out(sample(Assistant { eye: Eye { x: 3720 } }))
  expect working == Working { truth: -50, angle: 120, glance: 0, apparent: 70 }
  expect working.outcome() == :wrong_flag
}

test "standing goal-side hides a near attacker's offside" {
  var scene = sample(Assistant { eye: Eye { x: 3720 } })
  scene.play.attackers[0].spot = Spot { x: 3640, y: 400 }
  expect work_out(scene) == Working { truth: 40, angle: -60, glance: 0, apparent: -20 }
  expect work_out(scene).outcome() == :missed_offside
}

test "a late glance adds both runs, if the assistant keeps pace with the defender" {
  working = work_out(sample(Assistant { eye: Eye { x: 3600 }, speed: -200, delay: 200 }))
  expect working == Working { truth: -50, angle: 0, glance: 140 + 40, apparent: 130 }
}

test "an assistant who stands still has fallen out of line by the glance" {
  working = work_out(sample(Assistant { eye: Eye { x: 3600 }, delay: 200 }))
  expect working == Working { truth: -50, angle: 0, glance: 140 + 80, apparent: 170 }
}

test "when the ball sets the line, it's the ball that the assistant must be level with" {
  var scene = sample(Assistant { eye: Eye { x: 3600 } })
  scene.play.ball = Spot { x: 4000, y: 3900 }
  expect work_out(scene) == Working { truth: -450, angle: 200, glance: 0, apparent: -250 }
  scene.assistant.eye.x = 4000
  expect work_out(scene).angle == 0
}

test "a player stops at the goal line" {
  var scene = sample(Assistant { eye: Eye { x: 3600 }, speed: -200, delay: 600 })
  scene.play.attackers[0].spot.x = 5200
  expect work_out(scene).glance == 50 + 120
}

// This model compares compass bearings, and projects nothing onto the attacker's part of the pitch.
test "he looks offside just when he's to the right of the ball and all but one defender" (
  dice: AnyScene,
) {
  scene = dice.scene()
  time = scene.assistant.delay
  eye = scene.assistant.at(time)
  attacker = scene.play.attacker().at(time)
  covering = scene.play.defenders.count(it => bearing(eye, it.at(time)) >= bearing(eye, attacker))
  is_past_ball = bearing(eye, attacker) > bearing(eye, scene.play.ball)

  // Under half a centimetre rounds to level, which bearings can't tell.
  apparent = work_out(scene).apparent
  expect apparent == 0 or (apparent > 0) == (attacker.x > 0 and is_past_ball and covering < 2)
}

fn bearing(eye: Eye, spot: Spot) -> F64 { F64(spot.x - eye.x).atan2(F64(spot.y + eye.back)) }
