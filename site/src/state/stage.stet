// How far a quiz has got with its question. The ordinary quiz and a run each have one of these.
import ./playback
import ./spotlight
import ../rules/score { Answer }

// Only a run has a debrief.
pub type Stage = asking | answered(Answer) | debrief

// Takes the pictures to where a stage begins.
pub fn Stage.cue_pictures(self) {
  if self is :answered(_) { spotlight.light(:truth) } else { playback.go_to(:glance) }
}

// Whether the pictures can only stand still at the glance. One of the kick could answer a question,
// and the debrief has none to move.
pub fn Stage.holds_pictures(self) -> Bool { self is :asking | :debrief }
