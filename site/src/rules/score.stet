// How the room and the assistant have done, on the same calls.
import json { Json }
import ./law { Verdict }
import ./working { Working }

// The working is kept as it was, since the scene can be changed once its answer is showing.
pub data Answer { guess: Verdict, working: Working }

pub fn Answer.is_right(self) -> Bool { @guess == law.verdict(@working.truth) }

pub data Score { asked: Size, room: Size, assistant: Size }
  where room <= asked and assistant <= asked

pub Score is Json

pub const no_score = Score { asked: 0, room: 0, assistant: 0 }

pub fn Score.add(edit self, answer: Answer) {
  @asked += 1
  if answer.is_right() { @room += 1 }
  if answer.working.is_right() { @assistant += 1 }
}

pub proof fn a_kept_score_reads_back(score: Score) {
  claim json.try_decode<Score>(json.encode(score)) == score
}
