import ./rules/pitch { Spot }
import ./rules/samples { AnyScene, sample }
import ./rules/scene { Assistant, Eye, Player }

test "the terms of each step add up to it" (dice: AnyScene) {
  scene = dice.scene()
  for step in Step.all {
    expect explain(scene, step).terms.sum(it => it.amount) == work_out(scene).amount(step)
  }
}

test "it says when the wrong defender looks second-last" {
  var scene = sample(Assistant { eye: Eye { x: 4000 } })
  scene.play.defenders.push(Player { shirt: 5, spot: Spot { x: 3000, y: 3900 } })
  expect explain(scene, :angle).terms == [
    Term { label: "Judging by defender 5, not defender 4", amount: 600 },
    Term { label: "10.00 m out × −20.00 m beyond ÷ 40.00 m away", amount: -500 },
  ]
}

test "a speed that came in a link is shown as it's used" {
  var scene = sample(Assistant { eye: Eye { x: 3600 }, delay: 600 })
  scene.play.attackers[0].along = 704
  expect explain(scene, :glance).terms[0]
    == Term { label: "No. 9 runs 7.04 m/s × 0.60 s", amount: 422 }
}
