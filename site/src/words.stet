// How the page words its figures and names.
import ./rules/scene { Piece, Player, Scene }

pub fn defender_name(player: Player) -> Text {
  if player.shirt == 1 { "Goalkeeper" } else { "Defender {player.shirt}" }
}

pub fn piece_name(scene: Scene, piece: Piece) -> Text {
  match piece {
    :attacker(index) => "Attacker {scene.play.attackers[index].shirt}"
    :defender(index) => defender_name(scene.play.defenders[index])
    :ball => "Ball"
    :assistant => "Assistant"
  }
}

fn hundredths(amount: Int) -> Text {
  sign = if amount < 0 { "−" } else { "" }
  "{sign}{amount.abs() / 100}.{(amount.abs() % 100).zero_pad(2)}"
}

pub fn seconds(milliseconds: Int) -> Text { "{hundredths(milliseconds / 10)} s" }

pub fn moment(time: Int) -> Text {
  if time == 0 { return "At the kick" }
  "{seconds(time.abs())} {if time < 0 { "before" } else { "after" }} the kick"
}
