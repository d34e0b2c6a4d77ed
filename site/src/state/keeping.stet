// Keeps the coach's work in this browser. It's read only as the page opens, so that another tab
// never alters what this one shows.
import storage
import widgets/toasts
import ./board
import ./evening
import ./figures
import ./quiz
import ./running
import ../rules/calls { Calls }
import ../rules/link { SoundScene }
import ../rules/run { Run }
import ../rules/scene { Scene }
import ../rules/score { Score, no_score }

// Each has its own key, so that a tab which changes one doesn't put back its old copy of another.
const a_key = "offside-setup-a"
const b_key = "offside-setup-b"
const scores_key = "offside-scores"
const list_key = "offside-evening"
const run_key = "offside-run"
const switch_key = "offside-round-figures"

live kept_a = storage.slot<SoundScene?>(a_key, none, shows_notice: false)
live kept_b = storage.slot<SoundScene?>(b_key, none, shows_notice: false)
live kept_scores = storage.slot(scores_key, no_score, shows_notice: false)
live kept_list = storage.slot<Calls>(list_key, [], shows_notice: false)
live kept_run = storage.slot<Run?>(run_key, none, shows_notice: false)
live kept_switch = storage.slot(switch_key, false, shows_notice: false)

data Work { a: Scene, b: Scene?, scores: Score, list: Calls, run: Run?, are_round: Bool }

live work = Work {
  a: board.finished(:a),
  b: if board.is_b_changed { board.finished(:b) } else { none },
  scores: quiz.scores,
  list: evening.list,
  run: running.current,
  are_round: figures.are_round,
}

// The work as this tab last restored or saved it.
var previous: Work? = none

pub live has_a = @kept_a.value is not none
pub live is_a_saved = @previous?.a == @work.a and not @kept_a.has_failed
pub live is_list_saved = @previous?.list == @work.list and not @kept_list.has_failed

var has_warned = false

pub fn restore() {
  if @kept_a.is_unreadable
      or @kept_b.is_unreadable
      or @kept_scores.is_unreadable
      or @kept_list.is_unreadable
      or @kept_run.is_unreadable
      or @kept_switch.is_unreadable {
    toasts.show(
      "Your kept work couldn’t be read, so whatever was lost starts afresh.",
      kind: :warning,
    )
  }

  // Otherwise every later visit would be warned too.
  if @kept_a.is_unreadable { forget(a_key) }
  if @kept_b.is_unreadable { forget(b_key) }
  if @kept_scores.is_unreadable { forget(scores_key) }
  if @kept_list.is_unreadable { forget(list_key) }
  if @kept_run.is_unreadable { forget(run_key) }
  if @kept_switch.is_unreadable { forget(switch_key) }

  // The run comes first, so that A is the setup that was last touched.
  running.restore(@kept_run.value)
  board.restore(@kept_a.value, @kept_b.value)
  quiz.restore(@kept_scores.value)
  evening.restore(@kept_list.value)
  figures.restore(@kept_switch.value)
  @previous = @work
}

fn forget(key: Str) { _ = Storage.set(:local, key, none) }

task save_changes {
  restart on @work

  before = @previous else return
  if @work.a != before.a { @kept_a.set(@work.a) }
  if @work.b != before.b { @kept_b.set(@work.b) }
  if @work.scores != before.scores { @kept_scores.set(@work.scores) }
  if @work.list != before.list { @kept_list.set(@work.list) }
  if @work.run != before.run { @kept_run.set(@work.run) }
  if @work.are_round != before.are_round { @kept_switch.set(@work.are_round) }
  @previous = @work
}

task warn_once {
  run while @kept_a.has_failed
    or @kept_b.has_failed
    or @kept_scores.has_failed
    or @kept_list.has_failed
    or @kept_run.has_failed
    or @kept_switch.has_failed

  if @has_warned { return }
  @has_warned = true
  toasts.show(
    "This browser won’t save your work, so use Copy link to keep a setup.",
    kind: :warning,
  )
}
