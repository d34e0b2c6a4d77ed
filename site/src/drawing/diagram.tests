import ../rules/samples { AnyScene }

test "the distances that are drawn for a step add up to it" (dice: AnyScene, step: Step) {
  expect spans(dice.scene(), step).sum(it => it.to - it.from) == work_out(dice.scene()).amount(step)
}
