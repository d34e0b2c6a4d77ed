// The scenes that are being worked on.
import ../rules/changes { Change }
import ../rules/lessons { Lesson }
import ../rules/scene { Piece, Scene }

// A is the setup that's explored, and B is the one that it's compared with. The quiz has its own.
pub table Slot | letter: Str {
  a            | "A"
  b            | "B"
  quiz         | "Q"
}

// `loads` goes up whenever the whole scene is replaced, so that its pictures can start afresh.
pub data Setup { scene: Scene, selected: Piece = :attacker(0), loads: Int = 0 }

var setups = Slot.all.map(_ => Setup { scene: Lesson.miles_off.scene() })

// The slot that was last touched.
pub var active = Slot.a

pub fn setup(slot: Slot) -> Setup { @setups[Int(slot)] }

pub fn scene_in(slot: Slot) -> Scene { @setups[Int(slot)].scene }

pub fn activate(slot: Slot) { @active = slot }

pub fn select(slot: Slot, piece: Piece) {
  @setups[Int(slot)].selected = piece
  @active = slot
}

pub fn load(slot: Slot, scene: Scene) {
  @setups[Int(slot)] = Setup { scene, loads: setup(slot).loads + 1 }
  select(slot, :attacker(scene.play.receiver))
}

pub fn apply(slot: Slot, change: Change) {
  changes.apply(edit @setups[Int(slot)].scene, change)
  play = scene_in(slot).play
  select(slot, match change {
    :add(:attack) => :attacker(play.attackers.size - 1)
    :add(:defence) => :defender(play.defenders.size - 1)
    :remove(_) => :attacker(play.receiver)
    else => setup(slot).selected
  })
}
