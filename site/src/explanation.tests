import ./drawing/diagram { span_figures }
import ./rules/pitch { Spot }
import ./rules/samples { AnyScene, many_scenes, sample }
import ./rules/scene { Assistant, Eye, Player }

test "the terms of each step add up to it" (dice: AnyScene) {
  scene = dice.scene()
  for step in Step.all {
    expect explain(scene, step, :centimetres).terms.sum(it => it.amount)
      == work_out(scene).amount(step)
  }
}

test "it says when the wrong defender looks second-last" {
  var scene = sample(Assistant { eye: Eye { x: 4000 } })
  scene.play.defenders.push(Player { shirt: 5, spot: Spot { x: 3000, y: 3900 } })
  expect explain(scene, :angle, :centimetres).terms == [
    Term { label: "Judging by defender 5, not defender 4", amount: 600 },
    Term { label: "10.00 m out × −20.00 m beyond ÷ 40.00 m away", amount: -500 },
  ]
}

test "a speed that came in a link is shown as it's used" {
  var scene = sample(Assistant { eye: Eye { x: 3600 }, delay: 600 })
  scene.play.attackers[0].along = 704
  expect explain(scene, :glance, :centimetres).terms[0]
    == Term { label: "No. 9 runs 7.04 m/s × 0.60 s", amount: 422 }
}

fn decimals_in(label: Str) -> List<F64> {
  label.replace("−", "-").words().list().filter(it => it.has('.')).filter_map(it => it.to_float())
}

test "anyone who works a sum out as it's printed gets the figure beside it" {
  // A round figure can be the tenth on either side, and so up to 9 cm further off.
  (precision, leeway) = each((Precision.centimetres, 0.500001), (Precision.tenths, 9.500001))
  var sums = 0
  for scene in many_scenes() {
    for term in Step.all.flat_map(step => explain(scene, step, precision).terms) {
      in_metres = match decimals_in(term.label) {
        [] => continue
        [speed, time] => speed * time
        [out, beyond, away] => out * beyond / away
        else => panic("an unknown sum")
      }

      expect (in_metres * 100.0).is_near(F64(term.amount), leeway)
      sums += 1
    }
  }

  expect sums >= 3000
}

test "the late glance's round labels are the same as its smaller sums" {
  for scene in many_scenes() {
    terms = explain(scene, :glance, :tenths).terms.map(it => it.amount)
    expect span_figures(scene, :glance, :tenths).filter(it => it != 0)
      == terms.filter(it => it != 0)
  }
}
