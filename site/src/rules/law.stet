// The offside position of Law 11. It knows only how far along the pitch things are, in centimetres
// from the halfway line, so it serves both for where they are and for where they seem to be.
import json { Json }

pub type Verdict = onside | offside
pub Verdict is Json

// What sets the offside line. A defender is given by his place in the list.
pub type Marker = defender(Size) | ball | halfway

pub data Line { x: Int, marker: Marker }

// A margin is how far the attacker is beyond the line. Level is onside.
pub fn verdict(margin: Int) -> Verdict {
  if margin > 0 { :offside } else { :onside }
}

// The law in its own words, with no line in them. It's kept apart from the code that it checks.
pub spec fn is_offside_position(attacker: Int, defenders: [Int], ball: Int) -> Bool {
  is_covered = any i in 0..defenders.size {
    any j in 0..defenders.size {
      i != j and defenders[i] >= attacker and defenders[j] >= attacker
    }
  }

  attacker > 0 and attacker > ball and not is_covered
}

// A margin is the least that the attacker would have to step back to be onside.
pub spec fn is_margin(margin: Int, attacker: Int, defenders: [Int], ball: Int) -> Bool {
  every step_back: Int {
    is_offside_position(attacker - step_back, defenders, ball) == (step_back < margin)
  }
}

// Whichever is nearest the goal: the second-last defender, the ball or the halfway line.
pub fn offside_line(defenders: [Int], ball: Int) -> Line {
  require defenders.size >= 2
  claim every attacker: Int {
    (attacker > result.x) == is_offside_position(attacker, defenders, ball)
  }

  claim match result.marker {
    :defender(index) => index < defenders.size and result.x == defenders[index]
    :ball => result.x == ball
    :halfway => result.x == 0
  }

  (_, second) = last_two(defenders)
  if defenders[second] >= max(ball, 0) {
    Line { x: defenders[second], marker: :defender(second) }
  } else if ball > 0 {
    Line { x: ball, marker: :ball }
  } else {
    Line { x: 0, marker: :halfway }
  }
}

// Things may move about on either side of the line. As long as none crosses it, it stays put.
pub proof fn line_stays(defenders: [Int], ball: Int, moved: [Int], moved_ball: Int, x: Int) {
  require moved.size == defenders.size >= 2 and offside_line(defenders, ball).x == x
  require keeps_side(ball, moved_ball, x)
  require every i in 0..defenders.size { keeps_side(defenders[i], moved[i], x) }
  claim offside_line(moved, moved_ball).x == x
}

spec fn keeps_side(from: Int, to: Int, x: Int) -> Bool {
  (from < x or to >= x) and (from > x or to <= x)
}

// Finds the last defender and the second-last. The goalkeeper counts like any other.
fn last_two(defenders: [Int]) -> (Size, Size) {
  require defenders.size >= 2
  claim result.0 < defenders.size and result.1 < defenders.size and result.0 != result.1
  claim defenders[result.0] >= defenders[result.1]
  claim every i in 0..defenders.size { i == result.0 or defenders[i] <= defenders[result.1] }

  var last: Size = 0, second: Size = 1
  if defenders[1] > defenders[0] { (last, second) = (1, 0) }
  for next in 2..defenders.size {
    if defenders[next] > defenders[last] {
      (last, second) = (next, last)
    } else if defenders[next] > defenders[second] {
      second = next
    }
  }

  (last, second)
}
