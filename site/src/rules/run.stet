// A run through an evening's calls. It holds only the calls and what the room said, so its rows and
// its scores can't drift apart.
import json { Json }
import ./calls { Call, Calls }
import ./law { Verdict }
import ./score { Answer, Score, no_score }
import ./working { work_out }

pub type Reply = answered(Verdict) | skipped
pub Reply is Json

// There's a reply for each call that's been dealt with, in the same order.
pub type Run { pub readonly calls: Calls, pub readonly replies: List<Reply> }
  where calls.size >= 1 and replies.size <= calls.size

pub Run is Json

pub type Mark = right | wrong | skipped

pub data Row { call: Call, reply: Reply }

pub fn Row.mark(self) -> Mark {
  // The mark agrees with the true margin that's shown beside it.
  claim (result == :right) == (@reply == :answered(law.verdict(work_out(@call.scene).truth)))
  claim (result == :skipped) == (@reply == :skipped)

  match @reply {
    :answered(guess) => if guess == @call.scene.play.verdict() { :right } else { :wrong }
    :skipped => :skipped
  }
}

pub fn Row.answer(self) -> Answer? {
  :answered(guess) = @reply else return none
  Answer { guess, working: work_out(@call.scene) }
}

pub fn Run.through(calls: Calls) -> Run? {
  claim (result is none) == calls.is_empty()
  claim if result is some(run) { run.calls == calls and run.replies.is_empty() }

  if calls.is_empty() { none } else { Run { calls, replies: [] } }
}

// The first call that's neither answered nor skipped.
pub fn Run.next_call(self) -> Call? { @calls.get(@replies.size) }

pub fn Run.is_over(self) -> Bool { @replies.size == @calls.size }

pub fn Run.reply(edit self, reply: Reply) {
  require not @is_over()
  claim identical(@calls, old @calls) and @replies == old @replies + [reply]

  @replies.push(reply)
}

pub fn Run.end(edit self) {
  claim identical(@calls, old @calls) and @replies.size == @calls.size
  claim every index, reply in @replies { reply == ((old @replies).get(index) else Reply.skipped) }

  @replies.grow_by(@calls.size - @replies.size, :skipped)
}

pub fn Run.rows(self) -> List<Row> {
  // Each call that's been dealt with has exactly one row.
  claim result.size == @replies.size
  claim every index, row in result { row.call == @calls[index] and row.reply == @replies[index] }

  List.filled_by(@replies.size, index => Row { call: @calls[index], reply: @replies[index] })
}

pub fn Run.score(self) -> Score {
  spec right = @rows().count(it => it.mark() == :right)
  spec wrong = @rows().count(it => it.mark() == :wrong)

  // The scores agree with the rows, and a skipped call counts for nobody.
  claim result.room == right and result.asked == right + wrong
  claim result.assistant
    == @rows().count(it => it.mark() != :skipped and work_out(it.call.scene).is_right())

  rows = @rows()
  var score = no_score
  for done, row in rows {
    invariant score.room == rows[..done].count(it => it.mark() == :right)
    invariant score.asked == score.room + rows[..done].count(it => it.mark() == :wrong)
    invariant score.assistant
      == rows[..done].count(it => it.mark() != :skipped and work_out(it.call.scene).is_right())

    if row.answer() is some(answer) { score.add(answer) }
  }

  score
}

// The calls that the room got wrong or skipped, in order.
pub fn Run.missed(self) -> Calls { @rows().filter(it => it.mark() != :right).map(it => it.call) }

pub proof fn a_kept_run_reads_back(run: Run?) {
  claim json.try_decode<Run?>(json.encode(run)) == some(run)
}
