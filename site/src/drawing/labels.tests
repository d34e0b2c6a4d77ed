const middle = vec2(250.0, 200.0)

test "a label stays where it's wanted, or else moves no further than it must" {
  counter = Patch { middle: middle + vec2(0.0, 10.0), reach: vec2(14.0, 14.0) }
  expect nearest_room(middle, [], 480.0) == middle
  expect nearest_room(middle, [counter], 480.0) == vec2(250.0, 181.5)
}

test "a label never leaves the picture to find room" {
  counter = Patch { middle: vec2(250.0, 20.0), reach: vec2(14.0, 14.0) }
  expect nearest_room(vec2(250.0, 14.0), [counter], 480.0) == vec2(250.0, 48.5)
  expect nearest_room(middle, [Patch { middle, reach: vec2(900.0, 900.0) }], 480.0) == middle
}
