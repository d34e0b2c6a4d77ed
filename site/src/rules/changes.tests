import ./samples { AnyScene, sample }
import ./scene { Assistant }

fn after(change: Change) -> Scene {
  var scene = sample(Assistant { eye: Eye { x: 3600 } })
  apply(edit scene, change)
  scene
}

test "a piece lands on the grid, and stays on the pitch" {
  piece: Piece = each(:attacker(0), :defender(1), :ball)
  expect after(:place(piece, 1234, 5678)).position(piece) == (1230, 5680)
  expect after(:place(piece, 9999, -300)).position(piece) == (5250, 0)
  expect after(:place(piece, -9999, 9999)).position(piece) == (-2500, 6800)
}

test "the assistant stays off the pitch, between halfway and the goal line" {
  expect after(:place(:assistant, 1234, -170)).position(:assistant) == (1230, -150)
  expect after(:place(:assistant, -500, 2000)).position(:assistant) == (0, -50)
  expect after(:place(:assistant, 9999, -999)).position(:assistant) == (5250, -300)
}

test "speeds are limited, and the assistant only runs along the line" {
  expect after(:run(:defender(1), 5000, -123)).run(:defender(1)) == (1000, -120)
  expect after(:run(:assistant, -456, 300)).run(:assistant) == (-460, 0)
}

test "moving a piece, or setting its run, changes that and nothing else" (dice: AnyScene) {
  before = dice.scene()
  for piece in before.pieces() {
    var moved = copy before, running = copy before
    apply(edit moved, :place(piece, 1230, 560))
    apply(edit running, :run(piece, 340, -120))
    expect moved.position(piece) == (1230, if piece == :assistant { -50 } else { 560 })
    expect running.run(piece) == match piece {
      :ball => (0, 0)
      :assistant => (340, 0)
      else => (340, -120)
    }

    for other in before.pieces() {
      expect moved.run(other) == before.run(other)
      expect running.position(other) == before.position(other)
      if other == piece { continue }
      expect moved.position(other) == before.position(other)
      expect running.run(other) == before.run(other)
    }
  }
}
