// The list of calls for the evening.
import extra/sortable
import extra/undo { History }
import widgets/toasts
import ../rules/calls { Call, Calls, Name, most_calls }
import ../rules/scene { Scene }

// Two calls can be alike in every way, so a row needs an id to keep its focus as it moves.
pub data Entry { key id: Int, call: Call }
pub type Entries = List<Entry> where it.size <= most_calls

pub var entries: Entries = []
pub live list: Calls = @entries.map(it => it.call)

var history = History<Entries>.new()
pub live can_undo = @history.can_undo()
pub live can_redo = @history.can_redo()

var last_id = 0

fn new_entry(call: Call) -> Entry {
  @last_id += 1
  Entry { id: @last_id, call }
}

// Takes a list that this page didn't make. Undo would put back an older one over it.
pub fn restore(kept: Calls) {
  @entries = kept.map(call => new_entry(call))
  @history.clear()
}

// Every change comes through here, and is one step for Undo.
fn set(changed: Entries) { @history.change(edit @entries, it => it = copy changed) }

pub fn step_back() { @history.undo(edit @entries) }

pub fn step_forward() { @history.redo(edit @entries) }

pub fn add(scene: Scene) {
  if @entries.size == most_calls {
    toasts.show("The evening is full, at {most_calls} calls. Remove one first.", kind: :warning)
    return
  }

  entry = new_entry(Call(copy scene))
  set(@entries + [entry])

  // This may still be showing when a run begins, so it mustn't name the call.
  toasts.show("Added to the evening, as call {@entries.size}.", kind: :success)
}

pub fn load(calls: Calls) {
  if calls != @list { set(calls.map(call => new_entry(call))) }
}

pub fn remove(id: Int) { set(@entries.filter(it => it.id != id)) }

pub fn reorder(move: sortable.Move<Int>) {
  var moved: List<Entry> = copy @entries
  move.apply(edit moved, it => it.id)
  set(moved)
}

pub fn rename(id: Int, name: Name) { change_call(id, call => Call { ..call, name }) }

pub fn replace_setup(id: Int, scene: Scene) { change_call(id, call => Call { ..call, scene }) }

fn change_call(id: Int, changed: fn(Call) -> Call) {
  set(@entries.map(it => Entry {
    ..it,
    call: if it.id == id { changed(it.call) } else { it.call },
  }))
}
