import ../rules/samples { AnyScene }

test "the attacker and the line are in the picture, on the sides that the working says" (
  dice: AnyScene,
) {
  scene = dice.scene()
  sight = look(scene, scene.assistant.delay)
  lens = Perspective.of_assistant(scene, scene.assistant.delay, 480.0)
  (attacker, line) = (spot_point(sight.attacker), point(sight.line.x, sight.attacker.y))
  expect [attacker, line].all(it => lens.can_see(it) and 0.0 < lens.to_screen(it).x < picture_width)
  expect (lens.to_screen(attacker).x > lens.to_screen(line).x) == (sight.margin() > 0)
}
