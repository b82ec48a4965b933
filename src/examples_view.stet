// The list of examples, and how each one did.
import extra/term_ui as ui
import ./app { App }
import ./look
import ./notation
import ./report { Report }
import ./room { Room }

pub const columns = [
  ui.TableColumn { title: "Verdict", width: :fixed(11) },
  ui.TableColumn { title: "Tape", width: :weighted(3) },
  ui.TableColumn { title: "Expected", width: :weighted(4) },
  ui.TableColumn { title: "Got", width: :weighted(5) },
  ui.TableColumn { title: "Steps", width: :fixed(9), align: :right },
]

pub fn show(edit app: App, room: Room) {
  height = room.share([:examples], :fill)
  ui.panel(title(app.report.value), height: height, padding: (1, 0), () => {
    var is_seen = false
    ui.with_size((_, rows) => {
      var legible = List<Size>()
      app.selected.example = ui.table_list(
        "examples",
        columns,
        app.report.outcomes.size,
        app.selected.example,
        (row, column) => cell(app.report.value, row, column, room, edit legible),
      )

      // The headings take the first row.
      is_seen = rows > 1 and legible.has(app.selected.example)
    })

    index = app.selected.example
    exists = index < app.report.outcomes.size
    if exists and ui.is_pressed(:enter, help: "open") { app.open_example(index) }
    if ui.is_pressed(:char('a'), help: "add") { app.ask(:example(none)) }
    if exists and ui.is_pressed(:char('e'), help: "edit") { app.ask(:example(index)) }
    if exists and ui.is_pressed(:char('d'), help: "delete") and is_seen {
      app.remove_example(index)
    }
  })
}

fn title(report: Report) -> Text {
  verdicts = List.filled_by(report.outcomes.size, index => report.verdict(index))
  passed = verdicts.count(verdict => verdict is :passed)
  score = if verdicts.is_empty() { "none yet" } else { "{passed} of {verdicts.size} pass" }
  "Examples: {score} (step limit {report.bench.step_limit.with_commas()})"
}

fn cell(report: Report, row: Size, column: Size, room: Room, edit legible: List<Size>) {
  example = report.bench.examples[row]
  outcome = report.outcomes[row]
  match column {
    0 => {
      verdict = report.verdict(row)
      ui.label(look.verdict_text(verdict), style: look.verdict_style(verdict))
    }
    1 => if room.item_label(notation.tape_text(example.input)) { legible.push(row) }
    2 => ui.label(notation.expectation_text(example.expected))
    3 => ui.label(look.result_text(example, outcome))
    else => ui.label(outcome.steps.with_commas(), align: :right)
  }
}
