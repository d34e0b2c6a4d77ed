import ./working { Outcome, work_out }

// Worked out by hand: the true margin, the angle, the glance, and what comes of them.
table expected(lesson: Lesson) -> (Int, Int, Int, Outcome) {
  :miles_off   => (-40, 150, 180, :wrong_flag)
  :wrong_angle => (-100, 300, 0, :wrong_flag)
  :blink_late  => (-100, 0, 300, :wrong_flag)
  :got_away    => (80, -136, 0, :missed_offside)
  :dead_level  => (0, 0, 0, :play_on)
  :two_wrongs  => (-50, -210, 210, :play_on)
  :behind_ball => (-90, 180, 0, :wrong_flag)
  :own_half    => (-100, 0, 240, :wrong_flag)
}

test "each scene shows what its story says" {
  for lesson in Lesson.all {
    working = work_out(lesson.scene())
    expect (working.truth, working.angle, working.glance, working.outcome()) == expected(lesson)
  }
}

test "the ball and the halfway line each set the line in their own scene" {
  expect Lesson.behind_ball.scene().play.line().marker == :ball
  expect Lesson.own_half.scene().play.line().marker == :halfway
}
