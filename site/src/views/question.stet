// A question, and its answer. Until the room has answered, it gets only what the assistant had to go on.
import icons { Icon }
import ./explore { Bench }
import ./planner { AddToEvening }
import ./timeline { Timeline }
import ./touchline { Touchline }
import ../rules/law { Verdict }
import ../rules/score { Answer, Score }
import ../state/board { Slot }
import ../words

// Its children are the buttons that go below the scores.
pub view Question(slot: Slot, title: Str, score: Score, children: view(), on.answer: Verdict) {
  live scene = board.scene_in(slot)

  <div class="bench">
    <div class="stage">
      <Touchline scene={@scene} height={320.0} is_bare={true}/>
      <Timeline scenes={[@scene]}/>
    </div>
    <section class="panel question" aria-label="The question">
      <small>{title}</small>
      <h2 id="question" tabindex="-1">
        "Hands up: where was {words.attacker_name(@scene.play)} really, when the ball was played?"
      </h2>
      <p>
        "You’re standing where the assistant stood. Your eyes may be fooling you, or they may not."
      </p>
      <div class="votes">
        <button class="onside" on.click={on.answer(:onside)}>
          <Icon name={icons.flag_off}/>"Onside"
        </button>
        <button class="offside" on.click={on.answer(:offside)}>
          <Icon name={icons.flag}/>"Offside"
        </button>
      </div>
      <Clue key={board.setup(slot).loads} offset={@scene.offset()} delay={@scene.assistant.delay}/>
      <Scores score={score}/>
      <div class="row">children()</div>
    </section>
  </div>
}

view Clue(offset: Int, delay: Int) {
  live timing: Text = if delay == 0 { "on time" } else { "{words.seconds(delay)} late" }

  <details>
    <summary>"Give the room a clue"</summary>
    <p>"The assistant was {words.offset(offset)}, and looked {@timing}."</p>
  </details>
}

pub view Reveal(slot: Slot, answer: Answer, score: Score, on.next) {
  fn go_on() {
    on.next()
    Window.focus("question")
  }

  <section class="answer call" class.right={answer.is_right()} aria-label="The answer">
    <p role="status">
      <strong>
        if answer.is_right() { "The room is right!" } else { "Not this time." }
      </strong>
      " He was {words.margin(answer.working.truth)}."
    </p>
    <Scores score={score}/>
    <AddToEvening slot={slot}/>
    <button class="primary" autofocus on.click={go_on()}>
      "Next call"<Icon name={icons.arrow_right}/>
    </button>
  </section>
  <Bench slot={slot}/>
}

pub view Scores(score: Score) {
  <p class="score">
    <span>"The room "<b>"{score.room} of {score.asked}"</b></span>
    <span>"The assistant "<b>"{score.assistant} of {score.asked}"</b></span>
  </p>
}
