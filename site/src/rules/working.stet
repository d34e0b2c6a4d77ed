// The steps from the true margin to the one that the assistant sees.
import ./law { Verdict }
import ./scene { Assistant, Play, Scene }
import ./sight { look }

// Each is in centimetres, and is positive towards offside.
pub data Working { truth: Int, angle: Int, glance: Int, apparent: Int }

pub table Step | title: Str {
  truth        | "True margin"
  angle        | "Out of line"
  glance       | "Late glance"
  apparent     | "Apparent margin"
}

pub fn Working.amount(self, step: Step) -> Int {
  match step {
    :truth => @truth
    :angle => @angle
    :glance => @glance
    :apparent => @apparent
  }
}

pub type Outcome = play_on | good_flag | wrong_flag | missed_offside

table outcome(truth: Verdict, call: Verdict) -> Outcome {
  :onside  | :onside  => :play_on
  :offside | :offside => :good_flag
  :onside  | :offside => :wrong_flag
  :offside | :onside  => :missed_offside
}

pub fn Working.outcome(self) -> Outcome { outcome(law.verdict(@truth), law.verdict(@apparent)) }

pub fn Working.is_right(self) -> Bool {
  claim result == ((@truth > 0) == (@apparent > 0))

  @outcome() is :play_on | :good_flag
}

pub fn work_out(scene: Scene) -> Working {
  spec is_in_line = scene.assistant.eye.x == scene.play.line().x

  // The steps sum to the apparent margin, which is what the assistant sees at the glance.
  claim result.truth + result.angle + result.glance == result.apparent
  claim result.apparent == look(scene, scene.assistant.delay).margin()
  claim law.verdict(result.truth) == scene.play.verdict()

  // Each error goes when its cause does, so perfect alignment with no delay gives none.
  claim if is_in_line { result.angle == 0 }
  claim if scene.assistant.delay == 0 { result.glance == 0 }
  claim if is_in_line and scene.assistant.delay == 0 { result.apparent == result.truth }

  at_kick = look(scene, 0)
  at_glance = look(scene, scene.assistant.delay)
  attacker_run = at_glance.attacker.x - at_kick.attacker.x
  line_shift = at_glance.line.x - at_kick.line.x
  Working {
    truth: scene.play.margin(),
    angle: scene.play.line().x - at_kick.line.x,
    glance: attacker_run - line_shift,
    apparent: at_glance.margin(),
  }
}

pub proof fn the_assistant_never_changes_the_truth(play: Play, one: Assistant, other: Assistant) {
  claim work_out(Scene { play, assistant: one }).truth
    == work_out(Scene { play, assistant: other }).truth
}
