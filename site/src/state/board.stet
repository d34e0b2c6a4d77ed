// The scenes that are being worked on.
import extra/undo { History }
import ../rules/changes { Change }
import ../rules/lessons { Lesson }
import ../rules/scene { Piece, Scene }

// A is the setup that's explored, and B is the one that it's compared with. The quiz has its own.
pub table Slot | letter: Str {
  a            | "A"
  b            | "B"
  quiz         | "Q"
}

// `loads` goes up whenever the whole scene is replaced, so that its pictures can start afresh.
pub data Setup { scene: Scene, selected: Piece = :attacker(0), loads: Int = 0 }

var setups = Slot.all.map(_ => Setup { scene: Lesson.miles_off.scene() })

var histories = Slot.all.map(_ => History<Scene>.new())

// A drag makes many changes, and only the first of them starts a step of the history.
var is_mid_gesture = false

// The slot that was last touched, which is the one that Undo acts on.
pub var active = Slot.a
pub live can_undo = @histories[Int(@active)].can_undo()
pub live can_redo = @histories[Int(@active)].can_redo()

pub fn setup(slot: Slot) -> Setup { @setups[Int(slot)] }

pub fn scene_in(slot: Slot) -> Scene { @setups[Int(slot)].scene }

pub fn has_history(slot: Slot) -> Bool {
  @histories[Int(slot)].can_undo() or @histories[Int(slot)].can_redo()
}

pub fn activate(slot: Slot) { @active = slot }

pub fn select(slot: Slot, piece: Piece) {
  @setups[Int(slot)].selected = piece
  @active = slot
}

pub fn begin_gesture() { @is_mid_gesture = false }

// Loads a scene that has no past to go back to.
pub fn reset(slot: Slot, scene: Scene) {
  load(slot, scene)
  @histories[Int(slot)].clear()
}

pub fn load(slot: Slot, scene: Scene) {
  if scene != scene_in(slot) { @histories[Int(slot)].record(scene_in(slot)) }
  show(slot, scene)
  select(slot, :attacker(scene.play.receiver))
  @setups[Int(slot)].loads += 1
}

// Both of these pass over a gesture that ended where it began, such as a cancelled drag.
pub fn step_back() {
  var scene = scene_in(@active)
  while scene == scene_in(@active) and @can_undo { @histories[Int(@active)].undo(edit scene) }
  show(@active, scene)
}

pub fn step_forward() {
  var scene = scene_in(@active)
  while scene == scene_in(@active) and @can_redo { @histories[Int(@active)].redo(edit scene) }
  show(@active, scene)
}

fn show(slot: Slot, scene: Scene) {
  begin_gesture()
  if scene.pieces() != scene_in(slot).pieces() { select(slot, :attacker(scene.play.receiver)) }
  @setups[Int(slot)].scene = scene
}

pub fn apply(slot: Slot, change: Change) {
  before = scene_in(slot)
  changes.apply(edit @setups[Int(slot)].scene, change)
  if not @is_mid_gesture and scene_in(slot) != before {
    @histories[Int(slot)].record(before)
    @is_mid_gesture = true
  }

  play = scene_in(slot).play
  select(slot, match change {
    :add(:attack) => :attacker(play.attackers.size - 1)
    :add(:defence) => :defender(play.defenders.size - 1)
    :remove(_) => :attacker(play.receiver)
    else => setup(slot).selected
  })
}
