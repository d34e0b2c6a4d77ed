// Keeps the coach's work in this browser. Every page shares the list and the scores. The rest is
// read as the page opens, and the run again after Back or Forward, so that no tab alters another's.
import json { Json }
import storage
import widgets/toasts
import ./board
import ./evening
import ./figures
import ./quiz
import ./running
import ./screens
import ../rules/calls { Calls }
import ../rules/link { SoundScene }
import ../rules/run { Run }
import ../rules/scene { Scene }
import ../rules/score { Score, no_score }

// Each has its own key, so that a tab which changes one doesn't put back its old copy of another.
const a_key = "offside-setup-a"
const b_key = "offside-setup-b"
const scores_key = "offside-scores"
const list_key = "offside-evening"
const run_key = "offside-run"
const switch_key = "offside-round-figures"

live kept_a = storage.slot<SoundScene?>(a_key, none, shows_notice: false)
live kept_b = storage.slot<SoundScene?>(b_key, none, shows_notice: false)
live kept_scores = storage.slot(scores_key, no_score, shows_notice: false)
live kept_list = storage.slot<Calls>(list_key, [], shows_notice: false)
live kept_run = storage.slot<Run?>(run_key, none, shows_notice: false)
live kept_switch = storage.slot(switch_key, false, shows_notice: false)

data Work { a: Scene, b: Scene?, run: Run?, are_round: Bool }

live work = Work {
  a: board.finished(:a),
  b: if board.is_b_changed { board.finished(:b) } else { none },
  run: running.current,
  are_round: figures.are_round,
}

// The work as this tab last restored or saved it.
var previous: Work? = none

// What was in storage when this page last read it or saved to it. The page has a change to save if
// its own differs, and otherwise takes whatever another page has put there.
var known_list: Calls = []
var known_scores = no_score
var known_run: Run? = none

pub live has_a = @kept_a.value is not none
pub live is_a_saved = @previous?.a == @work.a and not @kept_a.has_failed
pub live is_list_saved = evening.list == @known_list

var has_warned = false

pub fn restore() {
  if @kept_a.is_unreadable
      or @kept_b.is_unreadable
      or @kept_scores.is_unreadable
      or @kept_list.is_unreadable
      or @kept_run.is_unreadable
      or @kept_switch.is_unreadable {
    toasts.show(
      "Your kept work couldn’t be read, so whatever was lost starts afresh.",
      kind: :warning,
    )
  }

  // Otherwise every later visit would be warned too.
  if @kept_a.is_unreadable { forget(a_key) }
  if @kept_b.is_unreadable { forget(b_key) }
  if @kept_scores.is_unreadable { forget(scores_key) }
  if @kept_list.is_unreadable { forget(list_key) }
  if @kept_run.is_unreadable { forget(run_key) }
  if @kept_switch.is_unreadable { forget(switch_key) }

  // The run comes first, so that A is the setup that was last touched.
  running.restore(@kept_run.value)
  board.restore(@kept_a.value, @kept_b.value)
  quiz.restore(@kept_scores.value)
  evening.restore(@kept_list.value)
  figures.restore(@kept_switch.value)
  @previous = @work
  (@known_list, @known_scores, @known_run) = (evening.list, quiz.scores, running.current)
}

fn forget(key: Str) { _ = Storage.set(:local, key, none) }

task save_changes {
  restart on @work

  before = @previous else return
  if @work.a != before.a { @kept_a.set(@work.a) }
  if @work.b != before.b { @kept_b.set(@work.b) }
  if @work.run != before.run and @work.run != @known_run { save_run() }
  if @work.are_round != before.are_round { @kept_switch.set(@work.are_round) }
  @previous = @work
}

fn save_run() {
  @kept_run.set(running.current)
  if not @kept_run.has_failed { @known_run = running.current }
}

// What's in storage just now, or none if it can't be read. A slot may hold a value that it failed
// to save.
fn newest<T: Json + Copy + Owned>(key: Str, default: T) -> T? {
  json.try_decode<T>(Storage.get(:local, key) else return some(default))
}

// Saves any change of this page's to the list or the scores, and takes in another page's. A page
// can miss the news of that, so this also comes before each change that it makes.
pub fn sync() {
  if @previous is none { return }
  sync_list()
  sync_scores()
}

fn sync_list() {
  var list = newest<Calls>(list_key, []) else @known_list
  if evening.list != @known_list {
    list = calls.merge(@known_list, evening.list, list) else return
    @kept_list.set(list)
    if @kept_list.has_failed { return }
  }

  @known_list = list
  if list != evening.list { evening.restore(list) }
}

fn sync_scores() {
  var scores = newest(scores_key, no_score) else @known_scores
  if quiz.scores != @known_scores {
    scores = score.merge(@known_scores, quiz.scores, scores)
    @kept_scores.set(scores)
    if @kept_scores.has_failed { return }
  }

  @known_scores = scores
  quiz.restore(scores)
}

live other_tabs = storage.watch("offside-", on.outside_change: sync())

task sync_changes {
  restart on evening.list, quiz.scores

  sync()
}

// Back and Forward can wake a page just as it was left, with no reload.
task catch_up_on_waking {
  loop {
    await Window.wait_for(["pageshow"])
    sync()
    if newest<Run?>(run_key, none) is some(run) and run != @known_run {
      @known_run = run
      screens.replace_run(run)
    }
  }
}

task warn_once {
  run while @kept_a.has_failed
    or @kept_b.has_failed
    or @kept_scores.has_failed
    or @kept_list.has_failed
    or @kept_run.has_failed
    or @kept_switch.has_failed

  if @has_warned { return }
  @has_warned = true
  toasts.show(
    "This browser won’t save your work, so use Copy link to keep a setup.",
    kind: :warning,
  )
}
