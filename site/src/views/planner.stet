// The Evening screen, where the calls are put in order.
import icons { Icon }
import extra/sortable { Sortable }
import widgets/dialog
import ../rules/calls { longest_name, most_calls, name_from }
import ../rules/working { work_out }
import ../state/board { Slot }
import ../state/evening { Entry }
import ../state/screens
import ../words

pub view AddToEvening(slot: Slot) {
  <button class="small" on.click={evening.add(board.scene_in(slot))}>
    <Icon name={icons.list_plus}/>"Add to evening"
  </button>
}

pub view Planner() {
  var renaming: Entry? = none

  // It takes the focus when a row that had it is removed.
  <section class="panel planner" aria-label="The evening" tabindex="-1">
    <header>
      <h2>"The evening"</h2>
      <small>"{evening.entries.size} of {most_calls} calls"</small>
    </header>
    if evening.entries.is_empty() {
      <p class="empty">
        "No calls yet. To begin, set one up in Explore and press “Add to evening”."
      </p>
    } else {
      <p class="muted">
        "Move a call by its handle, and run them from Quiz. A is the setup in Explore."
      </p>
      <Sortable
        items={evening.entries}
        id={entry => entry.id}
        name={entry => entry.call.name}
        label="Calls"
        on.move={evening.reorder(value)}
      >
        view row(entry) { <Row entry={entry} on.rename={@renaming = entry}/> }
      </Sortable>
    }
  </section>
  if @renaming is some(entry) {
    <Renamer key={entry.id} entry={entry} on.close={@renaming = none}/>
  }
}

view Row(entry: Entry, on.rename) {
  live working = work_out(entry.call.scene)
  live name = entry.call.name

  fn open_as_a() {
    board.load_as_step(:a, entry.call.scene)
    screens.open(:explore)
    Window.scroll_into_view("masthead")
  }

  <div class="entry">
    <b class="name">{@name}</b>
    <span class="call" class.right={@working.is_right()}>
      {words.outcome_name(@working.outcome())}
    </span>
    <div class="actions">
      <button class="small" aria-label="Rename: {@name}" on.click={on.rename()}>"Rename"</button>
      <button class="small" aria-label="Open as A: {@name}" on.click={open_as_a()}>
        "Open as A"
      </button>
      <button
        class="small"
        aria-label="Replace with A: {@name}"
        on.click={evening.replace_setup(entry.id, board.scene_in(:a))}
      >
        "Replace with A"
      </button>
      <button class="small" aria-label="Remove: {@name}" on.click={evening.remove(entry.id)}>
        "Remove"
      </button>
    </div>
  </div>
}

view Renamer(entry: Entry, on.close) {
  var typed: Text = entry.call.name
  var is_refused = false

  fn save() {
    if name_from(@typed) is some(name) {
      evening.rename(entry.id, name)
      on.close()
    } else {
      @is_refused = true
    }
  }

  <dialog.Dialog aria-label="Rename the call" on.close={on.close()}>
    <form on.submit={save()}>
      <label>"Name" <input autofocus aria-invalid={@is_refused} value={edit @typed}/></label>
      if @is_refused {
        <p class="danger" role="alert">"A name needs 1 to {longest_name} characters."</p>
      }
      <footer>
        <button type="button" on.click={on.close()}>"Cancel"</button>
        <button class="primary">"Save"</button>
      </footer>
    </form>
  </dialog.Dialog>
}
