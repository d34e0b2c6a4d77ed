test "level is onside, and a centimetre beyond is not" {
  expect [verdict(-1), verdict(0), verdict(1)] == [:onside, :onside, :offside]
}

test "the second-last defender sets the line, wherever the goalkeeper is" {
  expect offside_line([5000, 3400, 3600], 2000) == Line { x: 3600, marker: :defender(2) }
  expect offside_line([3000, 4400, 4600], 2000) == Line { x: 4400, marker: :defender(1) }
  expect offside_line([4500, 4400, 4600], 2000) == Line { x: 4500, marker: :defender(0) }
}

test "two defenders who are level are the last and the second-last" {
  expect offside_line([3000, 4000, 4000], 2000).x == 4000
}

test "the ball sets the line once it's past the second-last defender" {
  expect offside_line([5000, 3600], 3610) == Line { x: 3610, marker: :ball }
}

test "the line never goes back over halfway" {
  expect offside_line([4000, -300], -1000) == Line { x: 0, marker: :halfway }
}

test "the line matches one that's found by sorting" (a: i16, b: i16, rest: List<i16>, ball: i16) {
  defenders = (rest + [a, b]).map(x => Int(x))
  second_last = defenders.sorted()[defenders.size - 2]
  expect offside_line(defenders, ball).x == max(second_last, max(Int(ball), 0))
}
