// Which of the page's screens is showing.
import ./board
import ./playback
import ./quiz
import ../rules/working { perfectly_watched }

pub table Screen | title: Str {
  explore        | "Explore"
  compare        | "Compare"
  quiz           | "Quiz"
}

pub var current = Screen.explore
pub live is_asking = @current == :quiz and quiz.is_hidden

// Setup B follows A until someone has made it their own, which shows by its differing from this.
var suggested = board.scene_in(:b)

pub fn open(screen: Screen) {
  if screen == @current { return }
  if screen == :compare and board.scene_in(:b) == @suggested {
    @suggested = perfectly_watched(board.scene_in(:a))
    board.reset(:b, @suggested)
  }

  if screen == :quiz { quiz.resume() }
  @current = screen
  board.activate(if screen == :quiz { :quiz } else { :a })
  playback.pause()
}
