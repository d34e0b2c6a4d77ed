// How a run went.
import ./question { Onward, Scores }
import ../rules/run { Run }
import ../state/screens

pub view Debrief(run: Run) {
  <section class="panel debrief" aria-label="The debrief">
    <header>
      <h2 id="quiz-heading" tabindex="-1">"The debrief"</h2>
      <Scores score={run.score()}/>
    </header>
    <div class="row">
      <Onward class="primary" on.press={screens.close_run()}>"Done"</Onward>
    </div>
  </section>
}
