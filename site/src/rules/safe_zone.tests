import ./pitch { Spot }
import ./samples { sample }
import ./scene { Player }

// Short of 16.17 m, the angle is so bad that even the goalkeeper seems to be behind the attacker.
test "an attacker who's 0.5 m onside and twice as far away allows 0.5 m of drift" {
  scene = sample(Assistant { eye: Eye { x: 0 } })
  expect safe_stretches(scene, 100) == [Stretch { first: 162, last: 365 }]
}

test "a late glance moves the edge of the zone" {
  scene = sample(Assistant { eye: Eye { x: 0 }, speed: -200, delay: 200 })
  expect safe_stretches(scene, 100) == [Stretch { first: 199, last: 347 }]
}

test "a defender on the far side gives a second safe stretch" {
  var scene = sample(Assistant { eye: Eye { x: 0 } })
  scene.play.defenders.push(Player { shirt: 5, spot: Spot { x: 3000, y: 3900 } })
  expect safe_stretches(scene, 100)
    == [Stretch { first: 162, last: 365 }, Stretch { first: 410, last: 525 }]
}
