// The Evening screen, where the calls are put in order.
import icons { Icon }
import ../rules/calls { most_calls }
import ../rules/working { work_out }
import ../state/board { Slot }
import ../state/evening { Entry }
import ../words

pub view AddToEvening(slot: Slot) {
  <button class="small" on.click={evening.add(board.scene_in(slot))}>
    <Icon name={icons.list_plus}/>"Add to evening"
  </button>
}

pub view Planner() {
  <section class="panel planner" aria-label="The evening">
    <header>
      <h2>"The evening"</h2>
      <small>"{evening.entries.size} of {most_calls} calls"</small>
    </header>
    if evening.entries.is_empty() {
      <p class="empty">
        "No calls yet. To begin, set one up in Explore and press “Add to evening”."
      </p>
    } else {
      <ul>
        for entry in evening.entries { <li><Row entry={entry}/></li> }
      </ul>
    }
  </section>
}

view Row(entry: Entry) {
  live working = work_out(entry.call.scene)

  <div class="entry">
    <b class="name">{entry.call.name}</b>
    <span class="call" class.right={@working.is_right()}>
      {words.outcome_name(@working.outcome())}
    </span>
  </div>
}
