import ../rules/samples { AnyScene, many_scenes }

test "the distances that are drawn for a step add up to it" (dice: AnyScene, step: Step) {
  expect spans(dice.scene(), step).sum(it => it.to - it.from) == work_out(dice.scene()).amount(step)
}

test "the line of sight that's drawn passes the attacker where his margin is measured from" {
  for scene in many_scenes() {
    sight = look(scene, scene.assistant.delay)
    [from, to] = sight_line(scene, scene.assistant.delay) else panic("expected two ends")
    passing = from.mix(to, (F64(sight.attacker.y) - from.y) / (to.y - from.y))
    expect passing.x.is_near(F64(sight.line.x), 0.500001)
  }
}
