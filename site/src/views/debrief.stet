// How a run went.
import fields
import extra/data_table
import ./question { Onward, Scores }
import ../rules/cure { cure_for }
import ../rules/rounding { Precision }
import ../rules/run { Mark, Row, Run }
import ../rules/working { work_out }
import ../state/figures
import ../state/running
import ../state/screens
import ../words

data Cells {
  index: Int,
  mark: Mark,
  name: Text,
  room: Text,
  margin: Text,
  assistant: Text,
  cure: Text,
}

Cells is fields.Fields

fn cells(index: Int, row: Row, precision: Precision) -> Cells {
  working = work_out(row.call.scene)
  Cells {
    index,
    mark: row.mark(),
    name: row.call.name,
    room: match row.reply {
      :answered(:onside) => "Onside, {row.mark().name}"
      :answered(:offside) => "Offside, {row.mark().name}"
      :skipped => "Skipped"
    },
    margin: words.signed_metres(working.truth, precision),
    assistant: words.outcome_name(working.outcome()),
    cure: cure_for(row.call.scene)?.title else "",
  }
}

pub view Debrief(run: Run) {
  live columns = [
    data_table.column("name", "Call", sortable: false),
    data_table.column("room", "The room", sortable: false),
    data_table.column("margin", "True margin", sortable: false, numeric: true),
    data_table.column("assistant", "The assistant", sortable: false),
    data_table.column("cure", "Cure", sortable: false),
  ]
  live rows = run.rows()
  live shown = List.filled_by(@rows.size, index => cells(index, @rows[index], figures.precision))

  // A page has room for any run. Without pages, the rows that are out of view wouldn't be drawn.
  live table = data_table.table(@shown, row => "{row.index}", @columns)

  <section class="panel debrief" aria-label="The debrief">
    <header>
      <h2 id="quiz-heading" tabindex="-1">"The debrief"</h2>
      <Scores score={run.score()}/>
    </header>
    <data_table.Table table={@table} label="The calls of this run">
      view cell(row, field) {
        match field {
          "name" => <b class="name">{row.name}</b>
          "room" => <span
            class="mark"
            class.call={row.mark != :skipped}
            class.right={row.mark == :right}
            class.skipped={row.mark == :skipped}
          >
            {row.room}
          </span>
          else => "{@table.cell_text(row, field)}"
        }
      }
    </data_table.Table>
    <div class="row">
      if not run.missed().is_empty() {
        <Onward on.press={running.begin(run.missed())}>"Ask the missed ones"</Onward>
      }
      <Onward class="primary" on.press={screens.close_run()}>"Done"</Onward>
    </div>
  </section>
}
