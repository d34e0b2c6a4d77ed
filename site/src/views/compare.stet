// Two setups, one above the other, with their workings side by side.
import fields
import extra/data_table
import ./explore { Pictures }
import ./inspector { Inspector }
import ./slider { StepSliders }
import ./timeline { Timeline }
import ../rules/lessons { Lesson, lesson_of }
import ../rules/rounding { Precision }
import ../rules/working { Step, Working, perfectly_watched, work_out }
import ../state/board { Slot }
import ../state/figures
import ../state/spotlight
import ../words { signed_metres }

const compared = [Slot.a, Slot.b]

data Row { step: Step, a: Text, b: Text, difference: Text }
Row is fields.Fields

fn rows(exact_a: Working, exact_b: Working, precision: Precision) -> List<Row> {
  (a, b) = (precision.round_working(exact_a), precision.round_working(exact_b))
  Step.all.map(step => Row {
    step,
    a: signed_metres(a.amount(step), precision),
    b: signed_metres(b.amount(step), precision),
    difference: signed_metres(b.amount(step) - a.amount(step), precision),
  })
}

pub view Compare() {
  <div class="bench">
    <div class="stage">
      for slot in compared { <Side slot={slot}/> }
    </div>
    <div class="stage sidebar">
      <Workings/>
      <Timeline scenes={compared.map(slot => board.scene_in(slot))}/>
      for slot in compared {
        <section
          class="panel vary vary-{slot.name} step-{spotlight.step.name}"
          aria-label="Vary {slot.letter}"
        >
          <h2>"{spotlight.step.title} in {slot.letter}"</h2>
          <StepSliders slot={slot} step={spotlight.step}/>
        </section>
      }
    </div>
  </div>
}

view Side(slot: Slot) {
  live scene = board.scene_in(slot)
  live other: Slot = if slot == :a { :b } else { :a }
  live working = work_out(@scene)

  <section class="stage setup-{slot.name}" aria-label="Setup {slot.letter}">
    <header>
      <h2 class="letter">{slot.letter}</h2>
      <select
        aria-label="Scene for {slot.letter}"
        value={lesson_of(@scene)}
        on.change={if value is some(lesson) { board.load_as_step(slot, lesson.scene()) }}
      >
        <option value="" disabled>"Your own setup"</option>
        for lesson in Lesson.all { <option value={lesson.name}>{lesson.title}</option> }
      </select>
      <button class="small" on.click={board.load_as_step(slot, board.scene_in(@other))}>
        "Copy from {@other.letter}"
      </button>
      if slot == :b {
        <button
          class="small"
          on.click={board.load_as_step(:b, perfectly_watched(board.scene_in(:a)))}
        >
          "A, seen perfectly"
        </button>
      }
      <strong class="call" class.right={@working.is_right()}>
        {words.outcome_name(@working.outcome())}
      </strong>
    </header>
    <Pictures slot={slot} height={280.0}/>
    <details>
      <summary>"Speeds and teams in {slot.letter}"</summary>
      <Inspector slot={slot}/>
    </details>
  </section>
}

view Workings() {
  live columns = [
    data_table.column("step", "Step", sortable: false, width: 142),
    data_table.column("a", "A", sortable: false, width: 70, numeric: true),
    data_table.column("b", "B", sortable: false, width: 70, numeric: true),
    data_table.column("difference", "B − A", sortable: false, width: 70, numeric: true),
  ]
  live steps = rows(work_out(board.scene_in(:a)), work_out(board.scene_in(:b)), figures.precision)
  live table = data_table.table(@steps, row => row.step.name, @columns, is_paged: false)

  <section class="panel workings" aria-label="Both workings">
    <h2>"Both workings"</h2>
    <data_table.Table table={@table} label="The steps of A and B" cards={false}>
      view cell(row, field) {
        if field == "step" {
          <button
            class="plain step step-{row.step.name}"
            aria-pressed={row.step == spotlight.step}
            on.click={spotlight.light(row.step)}
          >
            {row.step.title}
          </button>
        } else {
          "{@table.cell_text(row, field)}"
        }
      }
    </data_table.Table>
  </section>
}
