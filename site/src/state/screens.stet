// Which of the page's screens is showing.
import ./board
import ./evening
import ./playback
import ./quiz
import ./running
import ../rules/run { Run }
import ../rules/working { perfectly_watched }

pub table Screen | title: Str {
  explore        | "Explore"
  compare        | "Compare"
  quiz           | "Quiz"
  evening        | "Evening"
}

pub var current = Screen.explore
live has_run = running.progress is not none

// Quiz shows any run in place of the ordinary question.
live quiz_stage = running.progress?.stage else quiz.stage

pub live is_asking = @current == :quiz and @quiz_stage is :asking
pub live is_debriefing = @current == :quiz and @quiz_stage is :debrief
pub live are_pictures_held = @current == :quiz and @quiz_stage.holds_pictures()

// On Evening, Undo and Redo act on the list. Elsewhere they act on the setup that was last touched.
pub live can_undo = if @current == :evening { evening.can_undo } else { board.can_undo }
pub live can_redo = if @current == :evening { evening.can_redo } else { board.can_redo }

pub fn step_back() {
  if @current == :evening { evening.step_back() } else { board.step_back() }
}

pub fn step_forward() {
  if @current == :evening { evening.step_forward() } else { board.step_forward() }
}

pub fn open(screen: Screen) {
  if screen == @current { return }

  // Setup B follows A until someone has changed it.
  if screen == :compare and not board.is_b_changed {
    board.load_without_undo(:b, perfectly_watched(board.scene_in(:a)))
  }

  if screen == :quiz { resume_quiz() } else { board.activate(:a) }
  @current = screen
  playback.pause()
}

fn resume_quiz() {
  if not @has_run { quiz.resume() }
  if @quiz_stage.holds_pictures() { @quiz_stage.cue_pictures() }
  board.activate(if @has_run { :run } else { :quiz })
}

// Takes the run of an earlier visit or of another page, and stays on the same screen.
pub fn replace_run(kept: Run?) {
  touched = board.active
  running.take_up(kept)
  if @current == :quiz { resume_quiz() } else { board.activate(touched) }
}

pub fn close_run() {
  running.close()
  resume_quiz()
}

// A question can be replayed but not paused, since a still picture of the kick could answer it.
pub fn play_or_stop() {
  if @are_pictures_held and playback.is_playing {
    playback.go_to(:glance)
  } else {
    playback.play_or_pause()
  }
}
