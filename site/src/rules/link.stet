// A scene as text for a link. Reading one checks every limit on its types.
import json
import ./pass { passer_shirt }
import ./scene { Player, Scene }

pub fn write(scene: Scene) -> Text { json.encode(scene) }

pub fn read(text: Str) -> Scene? {
  scene = try json.try_decode<Scene>(text)
  if has_twins(scene.play.attackers) or has_twins(scene.play.defenders) { return none }
  if scene.play.attackers.any(it => it.shirt == passer_shirt) { return none }

  // Times are shown to a hundredth of a second.
  if scene.assistant.delay % 10 != 0 { return none }
  scene
}

// The page names players by their shirts.
fn has_twins(team: [Player]) -> Bool { Set.of(team.map(it => it.shirt)).size < team.size }
