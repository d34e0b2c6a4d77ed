// A scene that's being worked on, with its steps for Undo.
//
// A gesture can make many changes and may yet be cancelled. So its changes gather in an open step,
// which only joins the history when it's closed.
import extra/undo { History }
import ../rules/changes { Change }
import ../rules/scene { Scene }

pub type Draft {
  pub readonly scene: Scene,
  pub readonly before_step: Scene,
  history: History<Scene>,
}

pub fn Draft.new(scene: Scene) -> Draft {
  Draft { scene, before_step: scene, history: History<Scene>.new() }
}

pub fn Draft.has_open_step(self) -> Bool { @scene != @before_step }

pub fn Draft.can_undo(self) -> Bool { @has_open_step() or @history.can_undo() }

pub fn Draft.can_redo(self) -> Bool { not @has_open_step() and @history.can_redo() }

pub fn Draft.has_closed_steps(self) -> Bool { @history.can_undo() or @history.can_redo() }

pub fn Draft.add_to_step(edit self, change: Change) { changes.apply(edit @scene, change) }

pub fn Draft.cancel_step(edit self) { @scene = @before_step }

pub fn Draft.close_step(edit self) {
  if not @has_open_step() { return }
  @history.record(@before_step)
  @before_step = @scene
}

pub fn Draft.load_as_step(edit self, scene: Scene) {
  @close_step()
  @scene = scene
  @close_step()
}

pub fn Draft.load_without_undo(edit self, scene: Scene) {
  (@scene, @before_step) = (scene, scene)
  @history.clear()
}

pub fn Draft.step_back(edit self) {
  @close_step()
  @history.undo(edit @before_step)
  @scene = @before_step
}

pub fn Draft.step_forward(edit self) {
  if not @can_redo() { return }
  @history.redo(edit @before_step)
  @scene = @before_step
}
