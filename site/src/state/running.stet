// Any run that's under way in Quiz. Its scene is a copy in the board's run slot, so neither the
// calls nor the ordinary quiz can be changed through it.
import ./board
import ./playback
import ./spotlight
import ../rules/calls { Calls }
import ../rules/law { Verdict }
import ../rules/run { Run }

pub var current: Run? = none

// While this is false, the latest call's answer is showing.
pub var is_hidden = true

pub live is_debriefing = @is_hidden and @current?.is_over() == true

pub fn restore(kept: Run?) {
  @current = kept
  @is_hidden = true
  load_next_call()
}

pub fn begin(calls: Calls) {
  @current = Run.through(calls)
  move_on()
}

pub fn resume() {
  if @is_hidden { playback.go_to(:glance) }
}

// If none is left, it still clears the history, so that the debrief has nothing to undo.
fn load_next_call() {
  run = @current else return
  board.load_without_undo(:run, run.next_call()?.scene else board.scene_in(:run))
}

// Goes to the next question, or else to the debrief.
pub fn move_on() {
  load_next_call()
  @is_hidden = true
  playback.go_to(:glance)
}

pub fn answer(guess: Verdict) {
  if not @is_hidden { return }
  if edit @current is some(run) { run.reply(:answered(guess)) }
  @is_hidden = false
  spotlight.light(:truth)
}

pub fn skip_call() {
  if edit @current is some(run) { run.reply(:skipped) }
  move_on()
}

pub fn end() {
  if edit @current is some(run) { run.end() }
  move_on()
}

pub fn close() { @current = none }
