// Lengths are whole centimetres, so that level is exact and the figures on the page add up with
// nothing lost to rounding. x runs from the halfway line towards the defenders' goal, and y from
// the assistant's touchline to the far one.
import json { Json }

pub const goal_line = 5250
pub const far_touchline = 6800

// The page has this much of the attackers' own half.
pub const rear_edge = -2500

// Pieces are put down on a grid, so the assistant can always be lined up exactly.
pub const grid = 10

pub const top_speed = 1000

pub type Along = Int where rear_edge <= it <= goal_line
pub type Across = Int where 0 <= it <= far_touchline
pub data Spot { x: Along, y: Across }
pub Spot is Json

// In centimetres a second.
pub type Speed = Int where -top_speed <= it <= top_speed

// Milliseconds after the ball is played.
pub type Time = Int where -10_000 <= it <= 10_000

pub fn Spot.is_on_grid(self) -> Bool { @x % grid == 0 and @y % grid == 0 }

// The spot on the pitch that's nearest to any point.
pub fn Spot.nearest(x: Int, y: Int) -> Spot {
  Spot { x: x.clamp(rear_edge, goal_line), y: y.clamp(0, far_touchline) }
}

pub fn distance_run(speed: Speed, time: Time) -> Int {
  // It's speed times time, to the nearest centimetre.
  claim -500 <= result * 1000 - speed * time <= 500

  divide_rounding(speed * time, 1000)
}

// Rounds halves away from zero, so that left and right are treated alike.
pub fn divide_rounding(amount: Int, divisor: Int) -> Int {
  require divisor > 0
  claim -divisor <= 2 * (result * divisor - amount) <= divisor

  if amount >= 0 {
    (2 * amount + divisor) / (2 * divisor)
  } else {
    -((divisor - 2 * amount) / (2 * divisor))
  }
}

expect [14, 15, -14, -15, 0].map(n => divide_rounding(n, 10)) == [1, 2, -1, -2, 0]
