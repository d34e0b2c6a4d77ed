// Any run that's under way in Quiz. Its scene is a copy in the board's run slot, so neither the
// calls nor the ordinary quiz can be changed through it.
import ./board
import ./stage { Stage }
import ../rules/calls { Calls }
import ../rules/law { Verdict }
import ../rules/run { Run }
import ../rules/score { Answer }
import ../rules/working { work_out }

pub data Progress { run: Run, stage: Stage }

pub var progress: Progress? = none

// Takes up a run at its next question, or else at its debrief.
pub fn take_up(kept: Run?) {
  @progress =
    kept.map(run => Progress { run, stage: if run.is_over() { :debrief } else { :asking } })

  // If no call is left, this still clears the history, so that the debrief has nothing to undo.
  if kept is some(run) {
    board.load_without_undo(:run, run.next_call()?.scene else board.scene_in(:run))
  }
}

pub fn begin(calls: Calls) {
  take_up(Run.through(calls))
  cue_pictures()
}

pub fn move_on() {
  take_up(@progress?.run)
  cue_pictures()
}

pub fn answer(guess: Verdict) {
  if edit @progress is some(now) and now.stage is :asking {
    call = now.run.next_call() else panic("a question has a call")
    now.run.reply(:answered(guess))
    now.stage = :answered(Answer { guess, working: work_out(call.scene) })
    cue_pictures()
  }
}

pub fn skip_call() {
  if edit @progress is some(now) { now.run.reply(:skipped) }
  move_on()
}

pub fn end() {
  if edit @progress is some(now) { now.run.end() }
  move_on()
}

pub fn close() { @progress = none }

fn cue_pictures() {
  if @progress is some(now) { now.stage.cue_pictures() }
}
