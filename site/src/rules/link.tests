import ./lessons { Lesson }

test "every teaching scene reads back" (lesson: Lesson) {
  expect read(write(lesson.scene())) == lesson.scene()
}

test "a scene that the page couldn't have made is refused" {
  (from, to) = each(
    (`"receiver":0`, `"receiver":2`),
    (`"back":100`, `"back":0`),
    (`"x":3200`, `"x":3201`),
    (`"delay":200`, `"delay":9000`),
    (`"delay":200`, `"delay":205`),
    (`"shirt":7`, `"shirt":9`),
    (`"shirt":9`, `"shirt":10`),
  )
  expect read(write(Lesson.miles_off.scene()).replace(from, to)) is none
}
