// The Quiz screen.
import ./debrief { Debrief }
import ./question { NextCall, Onward, Question, Reveal }
import ../rules/run { Run }
import ../state/evening
import ../state/quiz
import ../state/running
import ../state/stage { Stage }

pub view QuizRoom() {
  if running.progress is some(now) {
    <EveningQuiz run={now.run} stage={now.stage}/>
  } else {
    <OrdinaryQuiz/>
  }
}

view OrdinaryQuiz() {
  if quiz.stage is :answered(answer) {
    <Reveal slot={:quiz} answer={answer} score={quiz.scores}>
      <RunButton/>
      <NextCall on.press={quiz.ask_new()}/>
    </Reveal>
  } else {
    <Question
      slot={:quiz}
      title="Call {quiz.scores.asked + 1}"
      score={quiz.scores}
      on.answer={quiz.answer(value)}
    >
      <button class="small" on.click={quiz.ask_new()}>"Skip"</button>
      <button class="small" on.click={quiz.ask_own_setup()}>"Ask my setup"</button>
      <button class="small" disabled={quiz.scores.asked == 0} on.click={quiz.start_again()}>
        "Start again"
      </button>
      <RunButton/>
    </Question>
  }
}

view RunButton() {
  <Onward class="small" disabled={evening.list.is_empty()} on.press={running.begin(evening.list)}>
    "Run the evening"
  </Onward>
}

view EveningQuiz(run: Run, stage: Stage) {
  live done = run.replies.size

  match stage {
    :asking => <Question
      slot={:run}
      title="Call {@done + 1} of {run.calls.size}"
      score={run.score()}
      on.answer={running.answer(value)}
    >
      <Onward class="small" on.press={running.skip_call()}>"Skip"</Onward>
      <EndButton/>
    </Question>
    :answered(answer) => <Reveal
      slot={:run}
      answer={answer}
      score={run.score()}
      title="Call {@done} of {run.calls.size}: {run.calls[@done - 1].name}"
    >
      if not run.is_over() { <EndButton/> }
      <NextCall
        label={if run.is_over() { "See the debrief" } else { "Next call" }}
        on.press={running.move_on()}
      />
    </Reveal>
    :debrief => <Debrief run={run}/>
  }
}

view EndButton() {
  <Onward class="small" on.press={running.end()}>"End the run"</Onward>
}
