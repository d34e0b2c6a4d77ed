// The list of calls for the evening.
import extra/sortable
import extra/undo { History }
import widgets/toasts
import ./keeping
import ../rules/calls { Call, Calls, Name, most_calls }
import ../rules/scene { Scene }

// Two calls can be alike in every way, so a row needs an id to keep its focus as it moves.
pub data Entry { key id: Int, call: Call }
pub type Entries = List<Entry> where it.size <= most_calls

pub var entries: Entries = []
pub live list: Calls = @entries.map(it => it.call)

var history = History<Entries>.new()
pub live can_undo = @history.can_undo()
pub live can_redo = @history.can_redo()

var last_id = 0

fn new_entry(call: Call) -> Entry {
  @last_id += 1
  Entry { id: @last_id, call }
}

// Takes a list that this page didn't make. Undo would put back an older one over it.
pub fn take_kept(kept: Calls) {
  @entries = kept.map(call => same_entry(call, kept) else new_entry(call))
  @history.clear()
}

// A call keeps its id only if it can't be mistaken for another, before or after. So a rename or a
// move that's under way finds its own call or none.
fn same_entry(call: Call, kept: Calls) -> Entry? {
  alike = @entries.filter(it => it.call == call)
  if alike.size == 1 and kept.count(it => it == call) == 1 { alike[0] } else { none }
}

// Every change to the list comes through here, Undo and Redo too, so it's made to the kept one.
fn edit_kept(act: fn(edit History<Entries>, edit Entries)) {
  keeping.sync()
  act(edit @history, edit @entries)
}

pub fn step_back() { edit_kept((history, entries) => history.undo(edit entries)) }

pub fn step_forward() { edit_kept((history, entries) => history.redo(edit entries)) }

// Makes one step for Undo.
fn change(make_change: fn(edit Entries)) {
  edit_kept((history, entries) => history.change(edit entries, make_change))
}

pub fn add(scene: Scene) {
  entry = new_entry(Call(copy scene))
  change(entries => {
    if entries.size == most_calls {
      toasts.show("The evening is full, at {most_calls} calls. Remove one first.", kind: :warning)
      return
    }

    entries.push(entry)

    // This may still be showing when a run begins, so it mustn't name the call.
    toasts.show("Added to the evening, as call {entries.size}.", kind: :success)
  })
}

pub fn load(calls: Calls) {
  loaded = calls.map(call => new_entry(call))
  change(entries => if calls != entries.map(it => it.call) { entries = copy loaded })
}

pub fn remove(id: Int) { change_at(id, (entries, at) => _ = entries.remove(at)) }

pub fn reorder(move: sortable.Move<Int>) {
  change_at(move.id, (entries, _) => move.apply(edit entries, it => it.id))
}

pub fn rename(id: Int, name: Name) { change_at(id, (entries, at) => entries[at].call.name = name) }

pub fn replace_setup(id: Int, scene: Scene) {
  change_at(id, (entries, at) => entries[at].call.scene = scene)
}

fn change_at(id: Int, make_change: fn(edit List<Entry>, Size)) {
  change(entries => {
    if entries.find_where(it => it.id == id) is some(at) {
      make_change(edit entries, at)
    } else {
      toasts.show("The evening has changed in another tab, so try that again.", kind: :warning)
    }
  })
}
