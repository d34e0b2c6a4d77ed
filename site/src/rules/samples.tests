import ./pitch { Spot }
import ./scene { Assistant, Eye, Play, Player, Scene }

// The attacker is 0.5 m onside, and twice as far from the assistant as the defender is.
pub fn sample(assistant: Assistant) -> Scene {
  play = Play {
    attackers: [Player { shirt: 9, spot: Spot { x: 3550, y: 1900 }, along: 700 }],
    defenders: [
      Player { shirt: 1, spot: Spot { x: 5000, y: 3400 } },
      Player { shirt: 4, spot: Spot { x: 3600, y: 900 }, along: -200 },
    ],
    ball: Spot { x: 2000, y: 1900 },
  }

  Scene { play, assistant }
}

// Four generated bytes make a player anywhere on the grid, running any way.
pub data Dice { x: u8, y: u8, along: i8, across: i8 }

fn Dice.player(self) -> Player {
  spot = Spot.nearest(Int(@x) * 30 - 2400, Int(@y) * 30)
  Player { shirt: 5, spot, along: Int(@along) * 7, across: Int(@across) * 7 }
}

pub data AnyScene { attacker: Dice, defenders: (Dice, Dice, Dice), ball: Dice, assistant: Dice }

pub fn AnyScene.scene(self) -> Scene {
  play = Play {
    attackers: [@attacker.player()],
    defenders: [@defenders.0.player(), @defenders.1.player(), @defenders.2.player()],
    ball: @ball.player().spot,
  }

  assistant = Assistant {
    eye: Eye { x: Int(@assistant.x) * 20, back: (Int(@assistant.y) % 6 + 1) * 50 },
    speed: Int(@assistant.along) * 7,
    delay: Int(@assistant.across).abs() * 4,
  }

  Scene { play, assistant }
}
