// How the page words its figures and names.
import ./rules/scene { Piece, Player, Scene }

pub fn defender_name(player: Player) -> Text {
  if player.shirt == 1 { "Goalkeeper" } else { "Defender {player.shirt}" }
}

pub fn piece_name(scene: Scene, piece: Piece) -> Text {
  match piece {
    :attacker(index) => "Attacker {scene.play.attackers[index].shirt}"
    :defender(index) => defender_name(scene.play.defenders[index])
    :ball => "Ball"
    :assistant => "Assistant"
  }
}
