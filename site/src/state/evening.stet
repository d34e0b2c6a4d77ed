// The list of calls for the evening.
import widgets/toasts
import ../rules/calls { Call, most_calls }
import ../rules/scene { Scene }

// Two calls can be alike in every way, so a row needs an id to keep its focus as it moves.
pub data Entry { key id: Int, call: Call }
pub type Entries = List<Entry> where it.size <= most_calls

pub var entries: Entries = []

var last_id = 0

fn new_entry(call: Call) -> Entry {
  @last_id += 1
  Entry { id: @last_id, call }
}

pub fn add(scene: Scene) {
  if @entries.size == most_calls {
    toasts.show("The evening is full, at {most_calls} calls. Remove one first.", kind: :warning)
    return
  }

  entry = new_entry(Call(scene))
  @entries.push(entry)

  // This may still be showing when a run begins, so it mustn't name the call.
  toasts.show("Added to the evening, which has {@entries.size.with_noun("call", "calls")}.", kind: :success)
}
