// A question, and its answer. Until the room has answered, it gets only what the assistant had to
// go on.
import icons { Icon }
import ./explore { Bench }
import ./planner { AddToEvening }
import ./timeline { Timeline }
import ./touchline { Touchline }
import ../rules/law { Verdict }
import ../rules/score { Answer, Score }
import ../state/board { Slot }
import ../state/figures
import ../words

// Its children are the buttons that go below the scores.
pub view Question(slot: Slot, title: Str, score: Score, children: view(), on.answer: Verdict) {
  live scene = board.scene_in(slot)

  // With autofocus, an answer would also take the focus from the tabs on their way to Evening.
  fn vote(guess: Verdict) {
    on.answer(guess)
    Window.scroll_into_view("masthead")
    Window.focus("next-call")
  }

  <div class="bench">
    <div class="stage">
      <Touchline scene={@scene} height={320.0} is_bare={true}/>
      <Timeline scenes={[@scene]}/>
    </div>
    <section class="panel question" aria-label="The question">
      <small id="call-number">{title}</small>
      <h2 id="quiz-heading" tabindex="-1" aria-describedby="call-number">
        "Hands up: where was {words.attacker_name(@scene.play)} really, when the ball was played?"
      </h2>
      <p>
        "You’re standing where the assistant stood. Your eyes may be fooling you, or they may not."
      </p>
      <div class="votes">
        <button class="onside" on.click={vote(:onside)}>
          <Icon name={icons.flag_off}/>"Onside"
        </button>
        <button class="offside" on.click={vote(:offside)}>
          <Icon name={icons.flag}/>"Offside"
        </button>
      </div>
      <Clue key={board.loads_in(slot)} offset={@scene.offset()} delay={@scene.assistant.delay}/>
      <Scores score={score}/>
      <div class="row">children()</div>
    </section>
  </div>
}

view Clue(offset: Int, delay: Int) {
  live timing: Text = if delay == 0 { "on time" } else { "{words.seconds(delay)} late" }

  <details>
    <summary>"Give the room a clue"</summary>
    <p>"The assistant was {words.offset(offset, figures.precision)}, and looked {@timing}."</p>
  </details>
}

// Its children are the buttons that lead on from it.
pub view Reveal(slot: Slot, answer: Answer, score: Score, children: view(), title: Text? = none) {
  <section class="answer call" class.right={answer.is_right()} aria-label="The answer">
    if title is some(text) { <h2>{text}</h2> }
    <p id="quiz-heading" tabindex="-1" role="status">
      <strong>
        if answer.is_right() { "The room is right!" } else { "Not this time." }
      </strong>
      " He was {words.true_margin(answer.working.truth, figures.precision)}."
    </p>
    <Scores score={score}/>
    <div class="row">
      <AddToEvening slot={slot}/>
      children()
    </div>
  </section>
  <Bench slot={slot}/>
}

// A button that changes what Quiz shows, and takes the focus to the top of that.
pub view Onward(children: view(), on.press, ...button) {
  fn go_on() {
    on.press()
    Window.scroll_into_view("masthead")
    Window.focus("quiz-heading")
  }

  <button on.click={go_on()} ...>children()</button>
}

pub view NextCall(on.press, label: Str = "Next call") {
  <Onward id="next-call" class="primary" on.press={on.press()}>
    {label}<Icon name={icons.arrow_right}/>
  </Onward>
}

pub view Scores(score: Score) {
  <p class="score">
    <span>"The room "<b>"{score.room} of {score.asked}"</b></span>
    <span>"The assistant "<b>"{score.assistant} of {score.asked}"</b></span>
  </p>
}
