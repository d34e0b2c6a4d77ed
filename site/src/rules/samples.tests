import random
import ./pitch { Speed, Spot }
import ./scene { Assistant, Delay, Eye, Play, Player, Scene }
import ./sight { look }
import ./working { Outcome, work_out }

// The attacker is 0.5 m onside, and twice as far from the assistant as the defender is.
pub fn sample(assistant: Assistant) -> Scene {
  play = Play {
    attackers: [Player { shirt: 9, spot: Spot { x: 3550, y: 1900 }, along: 700 }],
    defenders: [
      Player { shirt: 1, spot: Spot { x: 5000, y: 3400 } },
      Player { shirt: 4, spot: Spot { x: 3600, y: 900 }, along: -200 },
    ],
    ball: Spot { x: 2000, y: 1900 },
  }

  Scene { play, assistant }
}

// Full width and a flat back four, so that players are close together in both pictures.
pub fn crowded() -> Scene {
  play = Play {
    attackers: standing([(9, 3150, 3400), (7, 3290, 800), (11, 3100, 5800)]),
    defenders: standing([
      (1, 4900, 3400), (3, 3100, 1000), (5, 3200, 2700), (6, 3180, 4100), (2, 3120, 5700),
    ]),
    ball: Spot { x: 1500, y: 3000 },
  }

  Scene { play, assistant: Assistant { eye: Eye { x: 3350 } } }
}

fn standing(team: [(Int, Int, Int)]) -> List<Player> {
  team.map(((shirt, x, y)) => Player { shirt, spot: Spot { x, y } })
}

// What's generated for one piece. Where that puts it depends on the scene's spread.
pub data Dice { x: u8, y: u8, along: Speed, across: Speed }

// Pieces are anywhere on the pitch, or within 1.5 m of one line, which gives close calls, or on so
// few spots and speeds that they tie.
pub type Spread = scattered | close | huddled

// Where the pieces gather, unless they're scattered.
pub table Area | x: Int {
  halfway      | 0
  midfield     | 1500
  box          | 3600
  goal_line    | 5240
}

pub type Attack = List<Dice> where 1 <= it.size <= 4
pub type Defence = List<Dice> where 2 <= it.size <= 6

pub data AnyScene {
  spread: Spread,
  area: Area,
  attackers: Attack,
  receiver: u8,
  defenders: Defence,
  ball: Dice,
  assistant: Dice,
  delay: Delay,
}

pub fn AnyScene.scene(self) -> Scene {
  play = Play {
    attackers: @team(@attackers),
    receiver: Int(@receiver) % @attackers.size,
    defenders: @team(@defenders),
    ball: @spot(@ball),
  }

  x = if @spread == :scattered { Int(@assistant.x) * 20 } else { max(@spot(@assistant).x, 0) }
  eye = Eye { x, back: (Int(@assistant.y) % 6 + 1) * 50 }
  Scene { play, assistant: Assistant { eye, speed: @speed(@assistant.along), delay: @delay } }
}

fn AnyScene.team(self, players: [Dice]) -> List<Player> {
  List.filled_by(players.size, index => Player {
    shirt: index + 1,
    spot: @spot(players[index]),
    along: @speed(players[index].along),
    across: @speed(players[index].across),
  })
}

fn AnyScene.spot(self, dice: Dice) -> Spot {
  (x, y) = (Int(dice.x), Int(dice.y))
  match @spread {
    :scattered => Spot.nearest(x * 30 - 2400, y * 30)
    :close => Spot.nearest(@area.x + (x % 31 - 15) * 10, y * 30)
    :huddled => Spot.nearest(@area.x + (x % 3 - 1) * 10, y % 3 * 1000)
  }
}

fn AnyScene.speed(self, speed: Speed) -> Speed {
  if @spread == :huddled { speed % 2 * 500 } else { speed }
}

// The same scenes on every run, so that what they cover can be counted.
pub fn many_scenes(count: Int = 3000) -> List<Scene> {
  var rng = random.new(11), scenes = List<Scene>()
  for _ in 0..count {
    rolled = AnyScene {
      spread: Spread.all[rng.below(3)],
      area: Area.all[rng.below(4)],
      attackers: roll_team(edit rng, 1, 4),
      receiver: u8(rng.below(256)),
      defenders: roll_team(edit rng, 2, 6),
      ball: roll(edit rng),
      assistant: roll(edit rng),
      delay: rng.below(13) * 50,
    }

    scenes.push(rolled.scene())
  }

  scenes
}

fn roll_team(edit rng: random.Rng, fewest: Int, most: Int) -> List<Dice> {
  size = fewest + rng.below(most - fewest + 1)
  List.filled_by(size, _ => roll(edit rng))
}

fn roll(edit rng: random.Rng) -> Dice {
  Dice {
    x: u8(rng.below(256)),
    y: u8(rng.below(256)),
    along: rng.below(2001) - 1000,
    across: rng.below(2001) - 1000,
  }
}

test "the generated scenes have plenty of each case that's easy to get wrong" {
  (scenes, plenty) = (many_scenes(), 50)
  for outcome in Outcome.all {
    expect scenes.count(it => work_out(it).outcome() == outcome) >= plenty
  }

  for margin in [-10, 0, 10] {
    expect scenes.count(it => it.play.margin() == margin) >= plenty
  }

  expect scenes.count(it => work_out(it).apparent == 0) >= plenty
  expect scenes.count(it => it.play.receiver > 0) >= plenty
  expect scenes.count(it => it.play.line().marker == :ball) >= plenty
  expect scenes.count(it => it.play.line().marker == :halfway) >= plenty
  expect scenes.count(it => look(it, 0).line.marker != it.play.line().marker) >= plenty
  expect scenes.count(it => it.offset() == 0) >= plenty
  expect scenes.count(it => work_out(it).angle != 0 and work_out(it).glance != 0) >= plenty
  expect scenes.count(it => defenders_on_line(it.play) >= 2) >= plenty
}

fn defenders_on_line(play: Play) -> Int { play.defenders.count(it => it.spot.x == play.line().x) }
