// The steps from the true margin to the one that the assistant sees.
import ./law { Verdict }
import ./scene { Assistant, Eye, Play, Scene }
import ./sight { is_seen_margin, look }

// Each is in centimetres, and is positive towards offside.
pub data Working { truth: Int, angle: Int, glance: Int, apparent: Int }

pub table Step | title: Str {
  truth        | "True margin"
  angle        | "Out of line"
  glance       | "Late glance"
  apparent     | "Apparent margin"
}

pub fn Working.amount(self, step: Step) -> Int {
  match step {
    :truth => @truth
    :angle => @angle
    :glance => @glance
    :apparent => @apparent
  }
}

pub type Outcome = play_on | good_flag | wrong_flag | missed_offside

table outcome(truth: Verdict, call: Verdict) -> Outcome {
  :onside  | :onside  => :play_on
  :offside | :offside => :good_flag
  :onside  | :offside => :wrong_flag
  :offside | :onside  => :missed_offside
}

pub fn Working.outcome(self) -> Outcome {
  claim (result is :good_flag | :missed_offside) == (@truth > 0)
  claim (result is :good_flag | :wrong_flag) == (@apparent > 0)

  outcome(law.verdict(@truth), law.verdict(@apparent))
}

pub fn Working.is_right(self) -> Bool {
  claim result == ((@truth > 0) == (@apparent > 0))

  @outcome() is :play_on | :good_flag
}

pub fn work_out(scene: Scene) -> Working {
  spec is_in_line = scene.assistant.eye.x == scene.play.line().x

  // The steps sum to the apparent margin, which is what the assistant sees at the glance.
  claim result.truth + result.angle + result.glance == result.apparent
  claim result.apparent == look(scene, scene.assistant.delay).margin()
  claim law.verdict(result.truth) == scene.play.verdict()

  // The running totals are the true margin, what's seen at the kick, and what's seen at the glance.
  // That settles how the error is split.
  claim result.truth == scene.play.margin()
  claim is_seen_margin(result.truth + result.angle, scene, 0)
  claim is_seen_margin(result.truth + result.angle + result.glance, scene, scene.assistant.delay)

  // Each error goes when its cause does, so perfect alignment with no delay gives none.
  claim if is_in_line { result.angle == 0 }
  claim if scene.assistant.delay == 0 { result.glance == 0 }
  claim if is_in_line and scene.assistant.delay == 0 { result.apparent == result.truth }

  // Every scene has a working.
  claim never panics
  claim terminates

  at_kick = look(scene, 0)
  at_glance = look(scene, scene.assistant.delay)
  attacker_run = at_glance.attacker.x - at_kick.attacker.x
  line_shift = at_glance.line.x - at_kick.line.x
  Working {
    truth: scene.play.margin(),
    angle: scene.play.line().x - at_kick.line.x,
    glance: attacker_run - line_shift,
    apparent: at_glance.margin(),
  }
}

// The same play, with an assistant who makes no error.
pub fn perfectly_watched(scene: Scene) -> Scene {
  claim identical(result.play, scene.play)
  claim work_out(result).angle == 0 and work_out(result).glance == 0
  claim never panics

  eye = Eye { ..scene.assistant.eye, x: scene.play.line().x }
  Scene { ..scene, assistant: Assistant { ..scene.assistant, eye, delay: 0 } }
}

// The page reads each figure by its step, so the sum has to hold that way too.
pub proof fn the_listed_steps_sum(scene: Scene) {
  spec working = work_out(scene)
  claim working.amount(:truth) + working.amount(:angle) + working.amount(:glance)
    == working.amount(:apparent)
  claim working.amount(:truth) == working.truth and working.amount(:angle) == working.angle
  claim working.amount(:apparent) == working.apparent
}

pub proof fn the_assistant_never_changes_the_truth(play: Play, one: Assistant, other: Assistant) {
  claim work_out(Scene { play, assistant: one }).truth
    == work_out(Scene { play, assistant: other }).truth
}

// Any speed may differ, and so may the delay.
pub spec fn are_alike_at_the_kick(one: Scene, other: Scene) -> Bool {
  one.assistant.eye == other.assistant.eye
    and one.play.ball == other.play.ball
    and one.play.attacker().spot == other.play.attacker().spot
    and one.play.defenders.size == other.play.defenders.size
    and every i, defender in one.play.defenders { defender.spot == other.play.defenders[i].spot }
}

pub proof fn speeds_and_delay_only_change_the_glance(one: Scene, other: Scene) {
  require are_alike_at_the_kick(one, other)
  claim work_out(one).truth == work_out(other).truth
  claim work_out(one).angle == work_out(other).angle

  prove one.play.defenders.map(it => it.spot.x) == other.play.defenders.map(it => it.spot.x)

  sight.same_places_look_the_same(one, 0, other, 0)
}

// So none of the error from standing out of line is ever put down to the delay.
pub proof fn a_late_glance_adds_nothing_if_nobody_moves(scene: Scene) {
  require scene.assistant.speed == 0
  require scene.play.attacker().along == 0 and scene.play.attacker().across == 0
  require every defender in scene.play.defenders { defender.along == 0 and defender.across == 0 }
  claim work_out(scene).glance == 0

  sight.same_places_look_the_same(scene, 0, scene, scene.assistant.delay)
}
