// The scenes that are being worked on.
import ./draft { Draft }
import ../rules/changes { Change }
import ../rules/lessons { Lesson }
import ../rules/scene { Piece, Scene }

// A is the setup that's explored, and B is the one that it's compared with. The ordinary quiz has
// its own, and so does an evening's run.
pub table Slot | letter: Str {
  a            | "A"
  b            | "B"
  quiz         | "Q"
  run          | "R"
}

data Setup {
  draft: Draft,
  selected: Piece = :attacker(0),

  // It goes up whenever the whole scene is replaced, so that its pictures can start afresh.
  loads: Int = 0,
  is_from_earlier_visit: Bool = false,
}

var setups = Map.of(Slot.all, slot => (slot, Setup { draft: Draft(Lesson.miles_off.scene()) }))

// The slot that was last touched, which is the one that Undo acts on.
pub var active = Slot.a

// The slot of each drag that's under way, and the one that was active before any of them began.
var drags: List<Slot> = []
var active_before_drags = Slot.a

pub live can_undo = @setups[@active].draft.can_undo()
pub live can_redo = @setups[@active].draft.can_redo()

pub live is_b_changed =
  @setups[:b].is_from_earlier_visit or @setups[:b].draft.has_closed_steps() or has_step_to_close(:b)

pub fn scene_in(slot: Slot) -> Scene { @setups[slot].draft.scene }

// A drag that's under way may yet be cancelled.
pub fn scene_without_drag(slot: Slot) -> Scene {
  if @drags.has(slot) { @setups[slot].draft.before_step } else { scene_in(slot) }
}

pub fn selected_in(slot: Slot) -> Piece { @setups[slot].selected }

pub fn loads_in(slot: Slot) -> Int { @setups[slot].loads }

pub fn activate(slot: Slot) { @active = slot }

pub fn select(slot: Slot, piece: Piece) {
  @setups[slot].selected = piece
  activate(slot)
}

fn select_receiver(slot: Slot) { select(slot, :attacker(scene_in(slot).play.receiver)) }

// All that's changed from one gesture to the next is one step for Undo.
pub fn add_to_step(slot: Slot, change: Change) {
  @setups[slot].draft.add_to_step(change)
  play = scene_in(slot).play
  select(slot, match change {
    :add(:attack) => :attacker(play.attackers.size - 1)
    :add(:defence) => :defender(play.defenders.size - 1)
    :remove(_) => :attacker(play.receiver)
    else => selected_in(slot)
  })
}

pub fn begin_gesture() {
  for slot in Slot.all {
    if has_step_to_close(slot) { @setups[slot].draft.close_step() }
  }
}

// A step stays open until every drag in its setup is over.
fn has_step_to_close(slot: Slot) -> Bool {
  not @drags.has(slot) and @setups[slot].draft.has_open_step()
}

pub fn load_as_step(slot: Slot, scene: Scene) {
  @setups[slot].draft.load_as_step(scene)
  note_load(slot)
}

// The scene has no past to go back to.
pub fn load_without_undo(slot: Slot, scene: Scene) {
  @setups[slot].draft.load_without_undo(scene)
  note_load(slot)
}

fn note_load(slot: Slot) {
  @setups[slot].loads += 1
  select_receiver(slot)
}

// Starts from a setup that was kept. The page still opens on A.
pub fn restore(slot: Slot, kept: Scene?) {
  load_without_undo(slot, kept else return)
  @setups[slot].is_from_earlier_visit = true
  activate(:a)
}

pub fn step_back() { change_version(@active, draft => draft.step_back()) }

pub fn step_forward() { change_version(@active, draft => draft.step_forward()) }

// Another version of a scene may have other teams, and so lack the piece that's selected.
fn change_version(slot: Slot, act: fn(edit Draft)) {
  pieces = scene_in(slot).pieces()
  act(edit @setups[slot].draft)
  if scene_in(slot).pieces() != pieces { select_receiver(slot) }
}

// Whatever can be dragged has one of these, so that no key or second finger can split its drag.
pub helper one_gesture(slot: Slot, is_dragging: Bool) {
  task hold {
    run while is_dragging

    if @drags.is_empty() { @active_before_drags = @active }
    begin_gesture()
    @drags.push(slot)
    on_exit(() => _ = @drags.remove(@drags.find(slot) else panic("the drag was never begun")))
    await until false
  }

  pub fn cancel() { change_version(slot, draft => draft.cancel_step()) }

  // Cancels a drag that was never meant, which doesn't count as touching its setup, either.
  pub fn disown() {
    cancel()
    activate(@active_before_drags)
  }
}
