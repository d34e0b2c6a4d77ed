// The flight of the ball. It's only for show, since no verdict depends on it.
import ./pitch { Spot, Time }
import ./scene { Play }

// The stretch of the pass that can be scrubbed through.
pub const first_time = -500
pub const last_time = 1500

// The ball is aimed to meet the attacker's run, and stays at his feet once it has.
pub fn ball_at(play: Play, time: Time) -> Spot {
  if time <= 0 { return play.ball }
  arrival = arrival_time(play)
  if time >= arrival { return play.attacker().at(time) }
  target = play.attacker().at(arrival)
  Spot.nearest(
    play.ball.x + (target.x - play.ball.x) * time / arrival,
    play.ball.y + (target.y - play.ball.y) * time / arrival,
  )
}

// The passer goes wherever the ball is put, and stands just behind it.
pub const passer_shirt = 10

const longest_flight = 10_000

fn arrival_time(play: Play) -> Time {
  for time in 0..longest_flight by 10 {
    target = play.attacker().at(time)
    reach = play.pass_speed * time / 1000
    if (target.x - play.ball.x).pow(2) + (target.y - play.ball.y).pow(2) <= reach.pow(2) {
      return time
    }
  }

  longest_flight
}
