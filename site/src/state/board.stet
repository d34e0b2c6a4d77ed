// The scenes that are being worked on.
import extra/undo { History }
import ../rules/changes { Change }
import ../rules/lessons { Lesson }
import ../rules/scene { Piece, Scene }

// A is the setup that's explored, and B is the one that it's compared with. The ordinary quiz has
// its own, and so does an evening's run.
pub table Slot | letter: Str {
  a            | "A"
  b            | "B"
  quiz         | "Q"
  run          | "R"
}

// `loads` goes up whenever the whole scene is replaced, so that its pictures can start afresh.
pub data Setup { scene: Scene, selected: Piece = :attacker(0), loads: Int = 0 }

var setups = Slot.all.map(_ => Setup { scene: Lesson.miles_off.scene() })

var histories = Slot.all.map(_ => History<Scene>.new())

// Each scene as it was when the latest gesture began. A drag makes many changes and may yet be
// cancelled, so a gesture only becomes a step of the history when the next one begins.
var settled = Slot.all.map(_ => Lesson.miles_off.scene())

// How many drags each setup has under way. Until they're over, all that changes it is one gesture.
var drags = Slot.all.map(_ => 0)

// The slot that was last touched, which is the one that Undo acts on.
pub var active = Slot.a
pub live can_undo = is_unsettled(@active) or @histories[Int(@active)].can_undo()
pub live can_redo = not is_unsettled(@active) and @histories[Int(@active)].can_redo()

var was_b_kept = false
pub live is_b_changed = @was_b_kept or has_history(:b)

pub fn setup(slot: Slot) -> Setup { @setups[Int(slot)] }

pub fn scene_in(slot: Slot) -> Scene { @setups[Int(slot)].scene }

fn is_unsettled(slot: Slot) -> Bool { scene_in(slot) != @settled[Int(slot)] }

// A scene without any drag that's still under way, and so may yet be cancelled.
pub fn finished(slot: Slot) -> Scene {
  if is_dragged(slot) { @settled[Int(slot)] } else { scene_in(slot) }
}

fn has_history(slot: Slot) -> Bool {
  history = @histories[Int(slot)]
  finished(slot) != @settled[Int(slot)] or history.can_undo() or history.can_redo()
}

// Starts from a setup that was kept. The page still opens on A.
pub fn restore(slot: Slot, kept: Scene?) {
  reset(slot, kept else return)
  if slot == :b { @was_b_kept = true }
  activate(:a)
}

pub fn activate(slot: Slot) { @active = slot }

pub fn select(slot: Slot, piece: Piece) {
  @setups[Int(slot)].selected = piece
  @active = slot
}

fn is_dragged(slot: Slot) -> Bool { @drags[Int(slot)] > 0 }

var active_before_drags = Slot.a

// Whatever can be dragged has one of these, so that no key or second finger can split its drag.
pub helper one_gesture(slot: Slot, is_dragging: Bool) {
  task hold {
    run while is_dragging

    if not Slot.all.any(it => is_dragged(it)) { @active_before_drags = @active }
    begin_gesture()
    @drags[Int(slot)] += 1
    on_exit(() => @drags[Int(slot)] -= 1)
    await until false
  }

  pub fn cancel() { show(slot, @settled[Int(slot)]) }

  // Cancels a drag that was never meant, which doesn't count as touching its setup, either.
  pub fn disown() {
    cancel()
    activate(@active_before_drags)
  }
}

pub fn begin_gesture() {
  for slot in Slot.all {
    if not is_dragged(slot) { settle(slot) }
  }
}

fn settle(slot: Slot) {
  if not is_unsettled(slot) { return }
  @histories[Int(slot)].record(@settled[Int(slot)])
  @settled[Int(slot)] = scene_in(slot)
}

// Loads a scene that has no past to go back to.
pub fn reset(slot: Slot, scene: Scene) {
  load(slot, scene)
  @histories[Int(slot)].clear()
}

// A load is a step of its own.
pub fn load(slot: Slot, scene: Scene) {
  settle(slot)
  show(slot, scene)
  settle(slot)
  select(slot, :attacker(scene.play.receiver))
  @setups[Int(slot)].loads += 1
}

pub fn step_back() {
  settle(@active)
  @histories[Int(@active)].undo(edit @settled[Int(@active)])
  show(@active, @settled[Int(@active)])
}

pub fn step_forward() {
  if not @can_redo { return }
  @histories[Int(@active)].redo(edit @settled[Int(@active)])
  show(@active, @settled[Int(@active)])
}

fn show(slot: Slot, scene: Scene) {
  if scene.pieces() != scene_in(slot).pieces() { select(slot, :attacker(scene.play.receiver)) }
  @setups[Int(slot)].scene = scene
}

pub fn apply(slot: Slot, change: Change) {
  changes.apply(edit @setups[Int(slot)].scene, change)
  play = scene_in(slot).play
  select(slot, match change {
    :add(:attack) => :attacker(play.attackers.size - 1)
    :add(:defence) => :defender(play.defenders.size - 1)
    :remove(_) => :attacker(play.receiver)
    else => setup(slot).selected
  })
}
