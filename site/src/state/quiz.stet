// The question that's being asked, and the score so far. Its scene is in the board's quiz slot.
import ./board
import ./keeping
import ./stage { Stage }
import ../rules/law { Verdict }
import ../rules/questions { question }
import ../rules/scene { Scene }
import ../rules/score { Answer, Score, no_score }
import ../rules/working { work_out }

pub var scores = no_score
pub var stage = Stage.asking

var last_own_setup: Scene? = none

// Takes the scores of an earlier visit, or of another page.
pub fn take_kept(kept: Score) { @scores = kept }

// Every change to the scores comes through here, so it's made to the kept ones.
fn edit_kept(act: fn(edit Score)) {
  keeping.sync()
  act(edit @scores)
}

// Coming back to the quiz carries on with it, unless there's a new setup to ask about.
pub fn resume() {
  if @last_own_setup != board.scene_in(:a) { ask_own_setup() }
}

pub fn ask_own_setup() {
  @last_own_setup = board.scene_in(:a)
  ask(board.scene_in(:a))
}

pub fn ask_new() { ask(question(Random.below(1_000_000_000))) }

fn ask(scene: Scene) {
  board.load_without_undo(:quiz, scene)
  @stage = :asking
  @stage.cue_pictures()
}

pub fn answer(guess: Verdict) {
  if @stage is not :asking { return }
  given = Answer { guess, working: work_out(board.scene_in(:quiz)) }
  edit_kept(scores => scores.add(given))
  @stage = :answered(given)
  @stage.cue_pictures()
}

pub fn start_again() {
  edit_kept(scores => scores = no_score)
  ask_new()
}
