// Makes up scenes for the quiz.
import random
import ./pitch { Spot, grid }
import ./scene { Assistant, Eye, Play, Player, Scene }
import ./working { Outcome, work_out }

// All four outcomes are equally likely, so neither trusting the picture nor doubting it will win.
pub fn question(seed: Int) -> Scene {
  var dice = random.new(seed)
  wanted = Outcome.all[dice.below(Outcome.all.size)]
  loop {
    scene = propose(edit dice)
    if work_out(scene).outcome() == wanted and is_fair(scene) { return scene }
  }
}

// The room has to be able to see what the assistant saw, and to reason its way to the truth.
fn is_fair(scene: Scene) -> Bool {
  working = work_out(scene)
  working.truth.abs() >= 40 and 50 <= working.apparent.abs() <= 350
}

fn propose(edit dice: random.Rng) -> Scene {
  line = between(edit dice, 2400, 3400)
  line_speed = between(edit dice, -200, 300)
  attacker = Spot { x: line + between(edit dice, -150, 150), y: between(edit dice, 800, 2600) }
  play = Play {
    attackers: [Player { shirt: 9, spot: attacker, along: between(edit dice, 300, 800) }],
    defenders: [
      Player { shirt: 1, spot: Spot { x: 4700, y: 3200 } },
      Player {
        shirt: 3,
        spot: Spot { x: line, y: between(edit dice, 800, 2400) },
        along: line_speed,
      },
      Player { shirt: 5, spot: Spot { x: line - 600, y: 2900 }, along: line_speed },
    ],
    ball: Spot { x: line - 1200, y: between(edit dice, 1000, 2600) },
  }

  assistant = Assistant {
    eye: Eye { x: line + between(edit dice, -300, 300) },
    speed: line_speed,
    delay: dice.below(4) * 100,
  }

  Scene { play, assistant }
}

fn between(edit dice: random.Rng, low: Int, high: Int) -> Int {
  low + dice.below((high - low) / grid + 1) * grid
}

test "the questions have all four outcomes, about equally" {
  outcomes = List.filled_by(400, seed => work_out(question(seed)).outcome())
  for outcome in Outcome.all { expect 70 <= outcomes.count(it => it == outcome) <= 130 }
}
