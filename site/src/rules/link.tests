import ./lessons { Lesson }
import ./pass { passer_shirt }
import ./samples { many_scenes }
import ./squads { Team }

test "every teaching scene reads back" (lesson: Lesson) {
  expect read(write(lesson.scene())) == lesson.scene()
}

test "a scene that the page couldn't have made is refused" {
  (from, to) = each(
    (`"receiver":0`, `"receiver":2`),
    (`"back":100`, `"back":0`),
    (`"x":3200`, `"x":3201`),
    (`"delay":200`, `"delay":9000`),
    (`"delay":200`, `"delay":205`),
    (`"shirt":7`, `"shirt":9`),
    (`"shirt":9`, `"shirt":10`),
  )
  expect read(write(Lesson.miles_off.scene()).replace(from, to)) is none
}

test "a player may wear any shirt that nobody else on his side does, counting the passer" {
  for scene in many_scenes(count: 50) {
    for shirt in 1..=11 {
      var in_attack = copy scene, in_defence = copy scene
      in_attack.play.attackers[0].shirt = shirt
      in_defence.play.defenders[0].shirt = shirt
      for (changed, is_taken) in [
        (
          in_attack,
          shirt == passer_shirt or scene.play.attackers[1..].any(it => it.shirt == shirt),
        ),
        (in_defence, scene.play.defenders[1..].any(it => it.shirt == shirt)),
      ] {
        expect read(write(changed)) == (if is_taken { none } else { some(changed) })
      }
    }
  }
}

test "filling both teams leaves a scene that can be kept" {
  var scenes = many_scenes(count: 200)
  for edit scene in scenes {
    for team in Team.all {
      while squads.can_add(scene.play, team) { squads.add(edit scene.play, team) }
    }

    expect read(write(scene)) == scene
  }
}
