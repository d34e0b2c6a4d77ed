import ./pitch { Spot }
import ./samples { AnyScene, many_scenes, sample }
import ./scene { Eye, Player }

test "standing goal-side makes a far attacker look offside" {
  working = work_out(sample(Assistant { eye: Eye { x: 3720 } }))
  expect working == Working { truth: -50, angle: 120, glance: 0, apparent: 70 }
  expect working.outcome() == :wrong_flag
}

test "standing goal-side hides a near attacker's offside" {
  var scene = sample(Assistant { eye: Eye { x: 3720 } })
  scene.play.attackers[0].spot = Spot { x: 3640, y: 400 }
  expect work_out(scene) == Working { truth: 40, angle: -60, glance: 0, apparent: -20 }
  expect work_out(scene).outcome() == :missed_offside
}

test "a late glance adds both runs, if the assistant keeps pace with the defender" {
  working = work_out(sample(Assistant { eye: Eye { x: 3600 }, speed: -200, delay: 200 }))
  expect working == Working { truth: -50, angle: 0, glance: 140 + 40, apparent: 130 }
}

test "an assistant who stands still has fallen out of line by the glance" {
  working = work_out(sample(Assistant { eye: Eye { x: 3600 }, delay: 200 }))
  expect working == Working { truth: -50, angle: 0, glance: 140 + 80, apparent: 170 }
}

test "out of line and late, the angle is as it was on time, and all the running is the glance's" {
  working = work_out(sample(Assistant { eye: Eye { x: 3720 }, speed: 300, delay: 200 }))
  expect working == Working { truth: -50, angle: 120, glance: 140 + 80 + 60, apparent: 350 }
}

test "when the ball sets the line, it's the ball that the assistant must be level with" {
  var scene = sample(Assistant { eye: Eye { x: 3600 } })
  scene.play.ball = Spot { x: 4000, y: 3900 }
  expect work_out(scene) == Working { truth: -450, angle: 200, glance: 0, apparent: -250 }
  scene.assistant.eye.x = 4000
  expect work_out(scene).angle == 0
}

test "a player stops at the goal line" {
  var scene = sample(Assistant { eye: Eye { x: 3600 }, speed: -200, delay: 600 })
  scene.play.attackers[0].spot.x = 5200
  expect work_out(scene).glance == 50 + 120
}

test "the working agrees with compass bearings" (dice: AnyScene) {
  expect_bearings_to_agree(dice.scene())
}

test "the working agrees with compass bearings on close calls and ties" {
  for scene in many_scenes() { expect_bearings_to_agree(scene) }
}

fn expect_bearings_to_agree(scene: Scene) {
  working = work_out(scene)
  play = scene.play
  second_last = play.defenders.map(it => it.spot.x).sorted()[play.defenders.size - 2]
  line = max(second_last, max(play.ball.x, 0))
  expect working.truth == play.attackers[play.receiver].spot.x - line
  expect is_margin_at(scene, 0, working.truth + working.angle)
  expect is_margin_at(scene, scene.assistant.delay, working.apparent)
}

// A margin is how far he'd have to step back to look level, to the nearest centimetre.
fn is_margin_at(scene: Scene, time: Int, margin: Int) -> Bool {
  over_half = 0.500001
  looks_offside(scene, time, F64(margin) - over_half)
    and not looks_offside(scene, time, F64(margin) + over_half)
}

// He looks offside when he's to the right of the ball and all but one defender. This model projects
// nothing onto the attacker's part of the pitch, and calls none of the code that it checks.
fn looks_offside(scene: Scene, time: Int, step_back: F64) -> Bool {
  assistant = scene.assistant
  eye = (ran(assistant.eye.x, assistant.speed, time).clamp(0.0, 5250.0), -F64(assistant.eye.back))
  (x, y) = place_at(scene.play.attackers[scene.play.receiver], time)
  to_attacker = bearing(eye, (x - step_back, y))
  to_ball = bearing(eye, (F64(scene.play.ball.x), F64(scene.play.ball.y)))
  covering = scene.play.defenders.count(it => bearing(eye, place_at(it, time)) >= to_attacker)
  x - step_back > 0.0 and to_attacker > to_ball and covering < 2
}

// He runs until the first moment that he meets an edge that he's heading for.
fn place_at(player: Player, time: Int) -> (F64, F64) {
  (x, y) = (F64(player.spot.x), F64(player.spot.y))
  (run_x, run_y) = (F64(player.along * time) / 1000.0, F64(player.across * time) / 1000.0)
  var share = 1.0
  for (room, run) in [(5250.0 - x, run_x), (x + 2500.0, -run_x), (6800.0 - y, run_y), (y, -run_y)] {
    if run > room { share = min(share, room / run) }
  }

  // An exact half goes away from where he began, whatever the floats have lost.
  share *= 1.0 + 1e-12
  (x + (run_x * share).round(), y + (run_y * share).round())
}

test "a run near any edge or corner agrees with that model, before the kick and after it" {
  for x in [-2500, -2470, 0, 5200, 5250] {
    for y in [0, 30, 3400, 6750, 6800] {
      for (along, across) in [(700, 300), (10, 1000), (704, 0), (0, 250), (500, 500), (0, 0)] {
        for (forward, infield) in [(1, 1), (1, -1), (-1, 1), (-1, -1)] {
          spot = Spot { x, y }
          player = Player { shirt: 9, spot, along: along * forward, across: across * infield }
          for time in -500..=1500 by 50 {
            expect (F64(player.at(time).x), F64(player.at(time).y)) == place_at(player, time)
          }
        }
      }
    }
  }
}

fn ran(from: Int, speed: Int, time: Int) -> F64 { F64(from) + (F64(speed * time) / 1000.0).round() }

fn bearing(from: (F64, F64), to: (F64, F64)) -> F64 { (to.0 - from.0).atan2(to.1 - from.1) }
