// The teaching scenes.
import ./pitch { Speed, Spot }
import ./scene { Assistant, Eye, Play, Player, Scene, Shirt }

pub table Lesson | title: Str              | story: Str {
  miles_off      | "Miles off!"            | "No. 9 is onside. A stride out of line and a blink of delay put him nearly three metres off. Drag the yellow assistant, and watch."
  wrong_angle    | "The wrong angle"       | "The timing is perfect. But from the goal side of the line, a far attacker looks further on."
  blink_late     | "A blink late"          | "The position is perfect. But the defence steps up as No. 9 bursts through, and the eyes are late."
  got_away       | "The one that got away" | "It cuts both ways. Standing goal-side of the line hides an offside on the near wing."
  dead_level     | "Dead level"            | "Level is onside, with nothing to spare. Nudge the assistant towards the goal, and the flag goes up."
  two_wrongs     | "Two wrongs"            | "Trailing the line takes off what a late glance adds. The call is right, but only by luck."
  behind_ball    | "Behind the ball"       | "No. 9 is past the defence but behind the ball, so the ball is what to stay level with."
  own_half       | "Own half"              | "Nobody is offside in his own half. But by the time the assistant looks, No. 9 has left it."
}

pub fn Lesson.scene(self) -> Scene {
  match self {
    :miles_off => watched(through_ball(3160, line_speed: -100), 3350, delay: 200)
    :wrong_angle => watched(through_ball(3100, line_speed: 0), 3500)
    :blink_late => watched(through_ball(3100, line_speed: -300), 3200, speed: -300, delay: 300)
    :got_away => watched(near_wing(), 3400)
    :dead_level => watched(through_ball(3200, line_speed: 0), 3200)
    :two_wrongs => watched(through_ball(3150, line_speed: 0), 2990, delay: 300)
    :behind_ball => watched(cut_back(), 3900, speed: 500)
    :own_half => watched(high_line(), 0, delay: 300)
  }
}

pub fn lesson_of(scene: Scene) -> Lesson? { Lesson.all.first_where(it => it.scene() == scene) }

fn watched(play: Play, x: Int, speed: Speed = 0, delay: Int = 0) -> Scene {
  Scene { play, assistant: Assistant { eye: Eye { x }, speed, delay } }
}

fn player(shirt: Shirt, x: Int, y: Int, along: Speed = 0) -> Player {
  Player { shirt, spot: Spot { x, y }, along }
}

// The full-back holds the line at 32 m, and the striker is twice as far from the assistant.
fn through_ball(striker_x: Int, line_speed: Speed = 0) -> Play {
  Play {
    attackers: [player(9, striker_x, 1900, along: 700), player(7, 2600, 500, along: 500)],
    defenders: [
      player(1, 4700, 3100),
      player(3, 3200, 900, along: line_speed),
      player(5, 2500, 2850, along: line_speed),
      player(6, 2150, 2100),
    ],
    ball: Spot { x: 2000, y: 1200 },
  }
}

fn near_wing() -> Play {
  Play {
    attackers: [player(7, 3280, 700, along: 600), player(9, 2750, 2100, along: 500)],
    defenders: [player(1, 4700, 3100), player(5, 3200, 2400), player(3, 2800, 1400, along: 300)],
    ball: Spot { x: 2000, y: 1300 },
  }
}

fn cut_back() -> Play {
  Play {
    attackers: [player(9, 4350, 1900, along: 400)],
    defenders: [
      player(1, 5100, 3200),
      player(3, 3900, 1300, along: 500),
      player(5, 3750, 2500, along: 500),
    ],
    ball: Spot { x: 4440, y: 2900 },
    pass_speed: 1200,
  }
}

fn high_line() -> Play {
  Play {
    attackers: [player(9, -100, 1700, along: 800)],
    defenders: [
      player(1, 1900, 3100),
      player(3, -350, 1000, along: 300),
      player(5, -300, 2700, along: 300),
    ],
    ball: Spot { x: -1100, y: 2200 },
    pass_speed: 2000,
  }
}
