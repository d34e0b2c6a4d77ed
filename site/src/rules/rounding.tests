fn steps(truth: Int, angle: Int, glance: Int) -> Working {
  Working { truth, angle, glance, apparent: truth + angle + glance }
}

fn rounded(truth: Int, angle: Int, glance: Int) -> List<Int> {
  Step.all.map(step => Precision.tenths.round_working(steps(truth, angle, glance)).amount(step))
}

test "as a rule a length goes to the nearer tenth, and a half goes away from zero" {
  expect [-136, -35, -4, 0, 34, 35, 40].map(it => Precision.tenths.round(it))
    == [-140, -40, 0, 0, 30, 40, 40]
  expect rounded(80, -136, 0) == [80, -140, 0, -60]
  expect rounded(-100, 300, 35) == [-100, 300, 40, 240]
}

test "the apparent margin gives way to keep the sum, unless it's already round" {
  expect rounded(80, -136, 24) == [80, -140, 20, -40]
  expect rounded(-100, 0, 35) == [-100, 0, 40, -60]
  expect rounded(-100, 35, 35) == [-100, 40, 30, -30]
}

test "a narrow offside stays offside, and a narrow onside or a level stays onside" {
  expect rounded(80, -136, 60) == [80, -130, 60, 10]
  expect rounded(0, 0, 1) == [0, 0, 10, 10]
  expect rounded(0, 0, -4) == [0, 0, 0, 0]
  expect rounded(-70, 35, 35) == [-70, 40, 30, 0]
}

test "a margin that's seen has the working's figure at the kick and at the glance" {
  expect [-65, -41, -42, 3].map(it => Precision.tenths.round_margin(it, steps(-100, 35, 24)))
    == [-60, -40, -40, 10]
  expect Precision.tenths.round_margin(-32, steps(80, -136, 24)) == -40
  expect rounded(0, 4, 140) == [0, 10, 140, 150]
}

test "a step's second part gives way before its first, unless it's already round" {
  expect Precision.tenths.round_parts([14, 4], :glance, steps(0, 0, 18)) == [10, 10]
  expect Precision.tenths.round_parts([35, 0], :glance, steps(-100, 35, 35)) == [30, 0]
  expect Precision.tenths.round_parts([-136], :angle, steps(80, -136, 60)) == [-130]
  expect Precision.tenths.round_parts([], :angle, steps(0, 0, 18)) == []
}
