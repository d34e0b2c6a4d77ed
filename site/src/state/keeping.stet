// Keeps the coach's work in this browser. It's read only as the page opens, so that another tab
// never alters what this one shows.
import storage
import ./board
import ./quiz
import ../rules/scene { Scene }
import ../rules/score { Score, no_score }

// Each has its own key, so that a tab which changes one doesn't put back its old copy of another.
live kept_a = storage.slot<Scene?>("offside-setup-a", none)
live kept_b = storage.slot<Scene?>("offside-setup-b", none)
live kept_scores = storage.slot("offside-scores", no_score)

data Work { a: Scene, b: Scene?, scores: Score }

live work = Work {
  a: board.finished(:a),
  b: if board.is_b_changed { board.finished(:b) } else { none },
  scores: quiz.scores,
}

// The work as this tab last restored or saved it.
var previous: Work? = none

pub fn restore() {
  board.restore(@kept_a.value, @kept_b.value)
  quiz.restore(@kept_scores.value)
  @previous = @work
}

task save_changes {
  restart on @work

  before = @previous else return
  if @work.a != before.a { @kept_a.set(@work.a) }
  if @work.b != before.b { @kept_b.set(@work.b) }
  if @work.scores != before.scores { @kept_scores.set(@work.scores) }
  @previous = @work
}
