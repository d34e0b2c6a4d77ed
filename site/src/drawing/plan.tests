import ../rules/samples { many_scenes }

fn has_every_piece(plan: Plan, scene: Scene) -> Bool {
  moments: List<Time> = [0, scene.assistant.delay]
  moments
    .flat_map(time => scene.pieces().map(piece => plan.locate(scene, piece, time)))
    .all(at => 0.0 < at.x < picture_width and 0.0 < at.y < plan.height)
}

test "a close-up has every piece in it, at the kick and at the glance" {
  height = each(280.0, 480.0)
  for scene in many_scenes() { expect has_every_piece(Plan.close_up(scene, height), scene) }
}

test "a close-up notices when a longer delay takes a piece out of it" {
  var scenes = many_scenes()
  for edit scene in scenes {
    plan = Plan.close_up(scene, 480.0)
    scene.assistant.delay = 600
    expect has_every_piece(plan, scene) or not plan.shows_all(scene)
  }
}
