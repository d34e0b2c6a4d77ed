// The quiz. Until the room has answered, it gets only what the assistant had to go on.
import icons { Icon }
import ./explore { Bench }
import ./planner { AddToEvening }
import ./timeline { Timeline }
import ./touchline { Touchline }
import ../rules/score { Answer }
import ../state/board
import ../state/quiz
import ../words

pub view QuizRoom() {
  if not quiz.is_hidden and quiz.last_answer is some(answer) {
    <Reveal answer={answer}/>
    <Bench slot={:quiz}/>
  } else {
    <Question/>
  }
}

view Question() {
  live scene = board.scene_in(:quiz)

  <div class="bench">
    <div class="stage">
      <Touchline scene={@scene} height={320.0} is_bare={true}/>
      <Timeline scenes={[@scene]}/>
    </div>
    <section class="panel question" aria-label="The question">
      <small>"Call {quiz.scores.asked + 1}"</small>
      <h2 id="question" tabindex="-1">
        "Hands up: where was {words.attacker_name(@scene.play)} really, when the ball was played?"
      </h2>
      <p>
        "You’re standing where the assistant stood. Your eyes may be fooling you, or they may not."
      </p>
      <div class="votes">
        <button class="onside" on.click={quiz.answer(:onside)}>
          <Icon name={icons.flag_off}/>"Onside"
        </button>
        <button class="offside" on.click={quiz.answer(:offside)}>
          <Icon name={icons.flag}/>"Offside"
        </button>
      </div>
      <Clue key={board.setup(:quiz).loads} offset={@scene.offset()} delay={@scene.assistant.delay}/>
      <Score/>
      <div class="row">
        <button class="small" on.click={quiz.ask_new()}>"Skip"</button>
        <button class="small" on.click={quiz.ask_own_setup()}>"Ask my setup"</button>
        <button class="small" disabled={quiz.scores.asked == 0} on.click={quiz.start_again()}>
          "Start again"
        </button>
      </div>
    </section>
  </div>
}

view Clue(offset: Int, delay: Int) {
  live timing: Text = if delay == 0 { "on time" } else { "{words.seconds(delay)} late" }

  <details>
    <summary>"Give the room a clue"</summary>
    <p>"The assistant was {words.offset(offset)}, and looked {@timing}."</p>
  </details>
}

view Reveal(answer: Answer) {
  fn go_on() {
    quiz.ask_new()
    Window.focus("question")
  }

  <section class="answer call" class.right={answer.is_right()} aria-label="The answer">
    <p role="status">
      <strong>
        if answer.is_right() { "The room is right!" } else { "Not this time." }
      </strong>
      " He was {words.margin(answer.working.truth)}."
    </p>
    <Score/>
    <AddToEvening slot={:quiz}/>
    <button class="primary" autofocus on.click={go_on()}>
      "Next call"<Icon name={icons.arrow_right}/>
    </button>
  </section>
}

view Score() {
  live asked = quiz.scores.asked

  <p class="score">
    <span>"The room "<b>"{quiz.scores.room} of {@asked}"</b></span>
    <span>"The assistant "<b>"{quiz.scores.assistant} of {@asked}"</b></span>
  </p>
}
