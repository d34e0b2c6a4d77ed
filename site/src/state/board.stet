// The scene that's being worked on.
import ../rules/changes { Change }
import ../rules/lessons { Lesson }
import ../rules/scene { Piece, Scene }

// `loads` goes up whenever the whole scene is replaced, so that its pictures can start afresh.
pub data Setup { scene: Scene, selected: Piece = :attacker(0), loads: Int = 0 }

pub var setup = Setup { scene: Lesson.miles_off.scene() }

pub fn load(scene: Scene) {
  @setup = Setup { scene, selected: :attacker(scene.play.receiver), loads: @setup.loads + 1 }
}

pub fn select(piece: Piece) { @setup.selected = piece }

pub fn apply(change: Change) {
  changes.apply(edit @setup.scene, change)
  play = @setup.scene.play
  match change {
    :add(:attack) => select(:attacker(play.attackers.size - 1))
    :add(:defence) => select(:defender(play.defenders.size - 1))
    :remove(_) => select(:attacker(play.receiver))
    else => {}
  }
}
