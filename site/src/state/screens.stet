// Which of the page's screens is showing.
import ./board
import ./evening
import ./playback
import ./quiz
import ./running
import ../rules/run { Run }
import ../rules/working { perfectly_watched }

pub table Screen | title: Str {
  explore        | "Explore"
  compare        | "Compare"
  quiz           | "Quiz"
  evening        | "Evening"
}

pub var current = Screen.explore
live has_run = running.current is not none

pub live is_asking =
  @current == :quiz and (if @has_run { running.is_hidden } else { quiz.is_hidden })

// On Evening, Undo and Redo act on the list. Elsewhere they act on the setup that was last touched.
pub live can_undo = if @current == :evening { evening.can_undo } else { board.can_undo }
pub live can_redo = if @current == :evening { evening.can_redo } else { board.can_redo }

pub fn step_back() {
  if @current == :evening { evening.step_back() } else { board.step_back() }
}

pub fn step_forward() {
  if @current == :evening { evening.step_forward() } else { board.step_forward() }
}

pub fn open(screen: Screen) {
  if screen == @current { return }

  // Setup B follows A until someone has changed it.
  if screen == :compare and not board.is_b_changed {
    board.load_without_undo(:b, perfectly_watched(board.scene_in(:a)))
  }

  if screen == :quiz { resume_quiz() } else { board.activate(:a) }
  @current = screen
  playback.pause()
}

fn resume_quiz() {
  if @has_run { running.resume() } else { quiz.resume() }
  board.activate(if @has_run { :run } else { :quiz })
}

// Takes the run that another page has left, and stays on the same screen.
pub fn replace_run(kept: Run?) {
  touched = board.active
  running.restore(kept)
  if @current == :quiz { resume_quiz() } else { board.activate(touched) }
}

pub fn close_run() {
  running.close()
  resume_quiz()
}

// A question can be replayed but not paused, since a still picture of the kick could answer it.
pub fn play_or_stop() {
  if @is_asking and playback.is_playing {
    playback.go_to(:glance)
  } else {
    playback.play_or_pause()
  }
}
