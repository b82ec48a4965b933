// The list of examples, and how each one did.
import extra/term_ui as ui
import ./app { App }
import ./example { Example, Verdict }
import ./listing { Cell, Listing }
import ./look
import ./notation
import ./report { Report }
import ./room { Room }

pub const columns = [
  ui.TableColumn { title: "Verdict", width: :fixed(11) },
  ui.TableColumn { title: "Tape", width: :weighted(3) },
  ui.TableColumn { title: "Expected", width: :weighted(4) },
  ui.TableColumn { title: "Got", width: :weighted(5) },
  ui.TableColumn { title: "Steps", width: :fixed(9), align: :right },
]

pub fn show(edit app: App, room: Room) {
  height = room.share([:examples], :fill)
  ui.panel(title(app.report.value), height: height, padding: (1, 0), () => {
    list = Listing { name: "examples", count: app.report.outcomes.size, columns, key_column: 1 }
    is_seen = list.show(room, edit app.selected.example, (row, column) => {
      example_cell(app.report.value, row, column)
    })

    index = app.selected.example
    exists = index < app.report.outcomes.size
    if exists and ui.is_pressed(:enter, help: "open") { app.open_example(index) }
    if ui.is_pressed(:char('a'), help: "add") { app.ask(:example(none)) }
    if exists and ui.is_pressed(:char('e'), help: "edit") { app.ask(:example(index)) }
    if exists and ui.is_pressed(:char('d'), help: "delete") and is_seen {
      app.remove_example(index)
    }
  })
}

fn title(report: Report) -> Text {
  verdicts = List.filled_by(report.outcomes.size, index => report.verdict(index))
  passed = verdicts.count(verdict => verdict is :passed)
  score = if verdicts.is_empty() { "none yet" } else { "{passed} of {verdicts.size} pass" }
  "Examples: {score} (step limit {report.bench.step_limit.with_commas()})"
}

fn example_cell(report: Report, row: Size, column: Size) -> Cell {
  example = report.bench.examples[row]
  outcome = report.outcomes[row]
  cell(
    column,
    example,
    outcome.steps,
    () => report.verdict(row),
    () => look.got_text(example.got(outcome)),
  )
}

// A cell under `columns`. The verdict and the result can each take a walk over a long tape, so
// they're only worked out for their own columns.
pub fn cell(
  column: Size,
  example: Example,
  steps: Size,
  judge: fn() -> Verdict,
  got: fn() -> Text,
) -> Cell {
  match column {
    0 => {
      verdict = judge()
      Cell { text: look.verdict_text(verdict), style: look.verdict_style(verdict) }
    }
    1 => Cell { text: notation.tape_text(example.input) }
    2 => Cell { text: notation.expectation_text(example.expected) }
    3 => Cell { text: got() }
    else => Cell { text: steps.with_commas(), align: :right }
  }
}
