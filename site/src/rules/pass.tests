import ./samples { sample }
import ./scene { Assistant, Eye }

test "the ball waits, travels at its own speed, and then stays with the attacker" {
  var play = sample(Assistant { eye: Eye { x: 0 } }).play
  play.ball.x = 2450
  expect [-300, 0, 500, 1000, 1500].map(time => ball_at(play, time).x)
    == [2450, 2450, 3350, 4250, 4600]
}

test "a ball that starts at the attacker's feet goes with him" {
  var play = sample(Assistant { eye: Eye { x: 0 } }).play
  play.ball = play.attacker().spot
  expect ball_at(play, 100).x == 3620
}
