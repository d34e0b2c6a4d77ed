// What this browser keeps of the coach's work, and the rule that each thing follows. Each has its
// own key, so that a tab which changes one doesn't put back its old copy of another.
import storage
import ./board
import ./evening
import ./figures
import ./keepers { per_tab, per_tab_until_back, shared }
import ./quiz
import ./running
import ./screens
import ../rules/calls { Calls }
import ../rules/run { Run }
import ../rules/score { Score, no_score }
import ../rules/sound_scene { SoundScene }

// Setup A.
const a_key = "offside-setup-a"
live a_slot = storage.slot<SoundScene?>(a_key, none, shows_notice: false)

live kept_a =
  per_tab(a_key, @a_slot, () => board.scene_without_drag(:a), on.take: board.restore(:a, value))

// Setup B, once it's been changed. Until then it's made afresh from A.
const b_key = "offside-setup-b"
live b_slot = storage.slot<SoundScene?>(b_key, none, shows_notice: false)

live kept_b = per_tab(
  b_key,
  @b_slot,
  () => if board.is_b_changed { board.scene_without_drag(:b) } else { none },
  on.take: board.restore(:b, value),
)

// The Round figures switch.
const switch_key = "offside-round-figures"
live switch_slot = storage.slot(switch_key, false, shows_notice: false)

live kept_switch =
  per_tab(switch_key, @switch_slot, () => figures.are_round, on.take: figures.restore(value))

// Any run of the evening.
const run_key = "offside-run"
live run_slot = storage.slot<Run?>(run_key, none, shows_notice: false)

live kept_run = per_tab_until_back(
  run_key,
  @run_slot,
  () => running.progress?.run,
  on.take: screens.replace_run(value),
)

// The evening's list.
const list_key = "offside-evening"
live list_slot = storage.slot<Calls>(list_key, [], shows_notice: false)

live kept_list = shared(
  list_key,
  @list_slot,
  () => evening.list,
  empty: [],
  merge: calls.merge,
  on.take: evening.take_kept(value),
)

// The ordinary quiz's two scores.
const scores_key = "offside-scores"
live scores_slot = storage.slot(scores_key, no_score, shows_notice: false)

live kept_scores = shared(
  scores_key,
  @scores_slot,
  () => quiz.scores,
  empty: no_score,
  merge: (base, own, kept) => score.merge(base, own, kept),
  on.take: quiz.take_kept(value),
)

pub live has_a = @a_slot.value is not none
pub live is_a_saved = @kept_a.is_saved
pub live is_list_saved = @kept_list.is_saved

// Brings the shared things into step with storage. A page can miss the news of another's change, so
// this also comes before each change that it makes.
pub fn sync() {
  @kept_list.sync()
  @kept_scores.sync()
}

live other_tabs = storage.watch("offside-", on.outside_change: sync())

task sync_changes {
  restart on evening.list, quiz.scores

  loop {
    sync()
    await keepers.waking()
  }
}
