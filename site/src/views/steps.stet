// The working, as a sum that's read downwards.
import icons { Icon }
import ./slider { StepSliders }
import ../explanation { explain }
import ../rules/working { Step, Working, work_out }
import ../state/board { Slot }
import ../state/figures
import ../state/spotlight
import ../words

pub view Steps(slot: Slot) {
  live scene = board.scene_in(slot)
  live working = work_out(@scene)
  live shown = figures.precision.round_working(@working)
  live truth = words.true_margin(@working.truth, figures.precision)
  live looks = words.seen_margin(@working.apparent, @working, figures.precision)

  <section class="panel working" aria-label="The working">
    <header><h2>"The working"</h2><small>"Touch a step to see it and vary it"</small></header>
    <div class="axis" aria-hidden="true"><span>"← onside"</span><span>"offside →"</span></div>
    <ol>
      for step in Step.all {
        <li class="step-{step.name}" class.lit={step == spotlight.step}>
          <button
            class="plain"
            aria-expanded={step == spotlight.step}
            on.click={spotlight.light(step)}
          >
            <span class="ordinal">
              if step == :apparent { "=" } else { "{Int(step) + 1}" }
            </span>
            <span>{step.title}</span>
            <span class="amount">
              {words.signed_metres(@shown.amount(step), figures.precision)}
            </span>
            <Bar working={@working} step={step}/>
          </button>
          if step == spotlight.step {
            <Detail slot={slot} step={step}/>
          }
        </li>
      }
    </ol>
    <p class="outcome call" class.right={@working.is_right()} role="status">
      <Icon name={if @working.apparent > 0 { icons.flag } else { icons.flag_off }}/>
      <span>
        <strong>"{words.outcome_name(@working.outcome())}."</strong>
        " {words.attacker_name(@scene.play)} is {@truth}, "
        "{if @working.is_right() { "and" } else { "but" }} looks {@looks}."
      </span>
    </p>
  </section>
}

// Each error's bar starts where the step before it ended. Level is in the middle.
view Bar(working: Working, step: Step) {
  live start = match step {
    :truth | :apparent => 0
    :angle => working.truth
    :glance => working.truth + working.angle
  }

  live totals = [working.truth, working.truth + working.angle, working.apparent]
  live reach = F64(max(@totals.map(it => it.abs()).max() else 0, 300))
  live from = 50.0 + 50.0 * F64(@start) / @reach
  live to = 50.0 + 50.0 * F64(@start + working.amount(step)) / @reach

  <span class="track">
    <span
      class="bar"
      class.backwards={@to < @from}
      style.left="{min(@from, @to)}%"
      style.width="{(@to - @from).abs()}%"
    ></span>
  </span>
}

view Detail(slot: Slot, step: Step) {
  live explanation = explain(board.scene_in(slot), step, figures.precision)

  // The sliders come first, so that they hold still while the words below them change length.
  <div class="detail">
    <StepSliders slot={slot} step={step}/>
    <p>{@explanation.summary}</p>
    for index, term in @explanation.terms key index {
      <p class="term">
        <span>{term.label}</span>" "<b>{words.signed_metres(term.amount, figures.precision)}</b>
      </p>
    }
  </div>
}
