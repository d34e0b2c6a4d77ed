// The question that's being asked, and the score so far. Its scene is in the board's quiz slot.
import ./board
import ./keeping
import ./playback
import ./spotlight
import ../rules/law { Verdict }
import ../rules/questions { question }
import ../rules/scene { Scene }
import ../rules/score { Answer, Score, no_score }
import ../rules/working { work_out }

pub var scores = no_score
pub var last_answer: Answer? = none
pub var is_hidden = true

var last_own_setup: Scene? = none

// Takes the scores of an earlier visit, or of another page.
pub fn take_kept(kept: Score) { @scores = kept }

// Every change to the scores comes through here, so it's made to the kept ones.
fn edit_kept(act: fn(edit Score)) {
  keeping.sync()
  act(edit @scores)
}

// Coming back to the quiz carries on with it, unless there's a new setup to ask about.
pub fn resume() {
  if @last_own_setup != board.scene_in(:a) {
    ask_own_setup()
  } else if @is_hidden {
    playback.go_to(:glance)
  }
}

pub fn ask_own_setup() {
  @last_own_setup = board.scene_in(:a)
  ask(board.scene_in(:a))
}

pub fn ask_new() { ask(question(Random.below(1_000_000_000))) }

fn ask(scene: Scene) {
  board.load_without_undo(:quiz, scene)
  @is_hidden = true
  playback.go_to(:glance)
}

pub fn answer(guess: Verdict) {
  if not @is_hidden { return }
  given = Answer { guess, working: work_out(board.scene_in(:quiz)) }
  edit_kept(scores => scores.add(given))
  @last_answer = given
  @is_hidden = false
  spotlight.light(:truth)
}

pub fn start_again() {
  edit_kept(scores => scores = no_score)
  ask_new()
}
