import ../rules/samples { AnyScene, many_scenes }

test "the attacker and the line are in the picture, on the sides that the working says" (
  dice: AnyScene,
) {
  expect_picture_to_agree(dice.scene())
}

test "the picture agrees with the working on close calls and ties" {
  for scene in many_scenes() { expect_picture_to_agree(scene) }
}

fn expect_picture_to_agree(scene: Scene) {
  sight = look(scene, scene.assistant.delay)
  lens = Perspective.of_assistant(scene, scene.assistant.delay, 480.0)
  (attacker, line) = (spot_point(sight.attacker), point(sight.line.x, sight.attacker.y))
  expect [attacker, line].all(it => lens.can_see(it) and 0.0 < lens.to_screen(it).x < picture_width)
  expect (lens.to_screen(attacker).x > lens.to_screen(line).x) == (sight.margin() > 0)
}
