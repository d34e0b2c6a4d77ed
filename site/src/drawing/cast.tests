import ../rules/pitch { Spot }
import ../rules/samples { AnyScene }

// The quiz shows nothing but these figures, so they have to be where the working takes them to be.
test "everyone in front of the assistant is drawn where he is at that moment" (dice: AnyScene) {
  scene = dice.scene()
  time = scene.assistant.delay
  lens = Perspective.of_assistant(scene, time, 320.0)
  cast = actors(scene.play, time, lens)
  for (team, is_attack) in [(scene.play.attackers, true), (scene.play.defenders, false)] {
    for player in team {
      at = spot_point(player.at(time))
      drawn = cast.filter(
        it => it.role is :player(shirt, kit, _)
          and shirt == player.shirt
          and (kit == :attacker) == is_attack
      )
      expect drawn.size == (if lens.can_see(at) { 1 } else { 0 }) and drawn.all(it => it.at == at)
    }
  }
}

test "a player who has stopped at an edge doesn't run on the spot" {
  player = Player { shirt: 9, spot: Spot { x: 3100, y: 30 }, along: 700, across: -300 }
  is_running = [-500, 0, 90, 110, 1500].map(time => {
    actor(player, :attacker, time).role is :player(_, _, pose) and pose.effort > 0.0
  })

  expect is_running == [true, true, true, false, false]
}
