// How the room and the assistant have done, on the same calls.
import json { Json }
import ./law { Verdict }
import ./working { Working }

// The working is kept as it was, since the scene can be changed once its answer is showing.
pub data Answer { guess: Verdict, working: Working }

pub fn Answer.is_right(self) -> Bool { @guess == law.verdict(@working.truth) }

pub data Score { asked: Size, room: Size, assistant: Size }
  where room <= asked and assistant <= asked

pub Score is Json

pub const no_score = Score { asked: 0, room: 0, assistant: 0 }

pub fn Score.add(edit self, answer: Answer) {
  @asked += 1
  if answer.is_right() { @room += 1 }
  if answer.working.is_right() { @assistant += 1 }
}

// The score to keep, when a page has taken `base` to `own` and `kept` is what's there now.
pub fn merge(base: Score, own: Score, kept: Score) -> Score {
  claim if kept == base { result == own }

  // If another page has saved meanwhile, its answers all count, and so do those that are new here.
  claim if kept != base { result.asked >= kept.asked + max(own.asked - base.asked, 0) }

  if kept == base { return own }
  (asked, room, assistant) =
    (own.asked - base.asked, own.room - base.room, own.assistant - base.assistant)

  // A score that can't have grown from `base` was started again, so all its answers are new.
  has_grown = 0 <= room <= asked and 0 <= assistant <= asked
  added = if has_grown { Score { asked, room, assistant } } else { own }
  Score {
    asked: kept.asked + added.asked,
    room: kept.room + added.room,
    assistant: kept.assistant + added.assistant,
  }
}

test "a merge adds the answers that are new here, which after Start again is all of them" {
  (base, kept) =
    (Score { asked: 2, room: 1, assistant: 2 }, Score { asked: 3, room: 1, assistant: 3 })
  expect merge(base, Score { asked: 4, room: 3, assistant: 2 }, kept)
    == Score { asked: 5, room: 3, assistant: 3 }
  expect merge(base, Score { asked: 1, room: 1, assistant: 0 }, kept)
    == Score { asked: 4, room: 2, assistant: 3 }
}

pub proof fn a_kept_score_reads_back(score: Score) {
  claim json.try_decode<Score>(json.encode(score)) == score
}
