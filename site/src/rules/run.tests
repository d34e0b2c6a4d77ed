import ./lessons { Lesson }

// Each teaching scene's true verdict and its assistant's call, worked out by hand.
table by_hand(lesson: Lesson) -> (Verdict, Verdict) {
  :got_away                  => (:offside, :onside)
  :dead_level or :two_wrongs => (:onside, :onside)
  else                       => (:onside, :offside)
}

type Script = List<(Lesson, Reply)> where 1 <= it.size <= 20

test "a run that's ended at any point agrees with a tally kept by hand" (script: Script, stop: u8) {
  var run = Run.through(script.map(it => Call(it.0.scene()))) else panic("it has calls")
  var asked = 0, room = 0, assistant = 0, missed = List<Text>()
  reached = Int(stop) % (script.size + 1)
  for (lesson, reply) in script[..reached] {
    expect run.next_call()?.scene == lesson.scene()
    run.reply(reply)
    (truth, called) = by_hand(lesson)
    if reply != :skipped { asked += 1 }
    if reply != :skipped and called == truth { assistant += 1 }
    if reply == :answered(truth) { room += 1 } else { missed.push(lesson.title) }
    expect run.score() == Score { asked, room, assistant }
  }

  run.end()
  expect run.next_call() is none and run.score() == Score { asked, room, assistant }
  expect run.rows().map(it => it.call.scene) == script.map(it => it.0.scene())
  for (lesson, _) in script[reached..] { missed.push(lesson.title) }
  expect run.missed().map(it => it.name) == missed
}

expect Run.through([]) is none
