// The Quiz screen.
import ./question { Question, Reveal }
import ../state/quiz

pub view QuizRoom() {
  if not quiz.is_hidden and quiz.last_answer is some(answer) {
    <Reveal slot={:quiz} answer={answer} score={quiz.scores} on.next={quiz.ask_new()}/>
  } else {
    <Question
      slot={:quiz}
      title="Call {quiz.scores.asked + 1}"
      score={quiz.scores}
      on.answer={quiz.answer(value)}
    >
      <button class="small" on.click={quiz.ask_new()}>"Skip"</button>
      <button class="small" on.click={quiz.ask_own_setup()}>"Ask my setup"</button>
      <button class="small" disabled={quiz.scores.asked == 0} on.click={quiz.start_again()}>
        "Start again"
      </button>
    </Question>
  }
}
