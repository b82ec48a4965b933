// The screen for the goals, and for the tapes that don't meet them.
import extra/term_ui as ui
import extra/tui { Run }
import ./app { App }
import ./bench { Bench }
import ./examples_view
import ./listing { Cell, Listing }
import ./look
import ./notation
import ./room { Room }
import ./trial { Finding, Trial }

const goal_columns = [
  ui.TableColumn { title: "Goal", width: :fill },
  ui.TableColumn { title: "Decides", width: :fixed(7), align: :right },
]

pub fn show(edit app: App, room: Room) {
  line = status(app)
  ui.column(height: :fixed(status_rows(app, room)), () => ui.text(line.text, style: line.style))
  goals(edit app, room)
  counterexamples(edit app, room)
  if ui.is_pressed(:char('t'), help: "tapes") { app.ask(:tapes) }
  if ui.is_pressed(:escape, help: "close") and app.goals_opened_from.take() is some(panel) {
    ui.focus(panel.name)
  }
}

pub fn status_rows(app: App, room: Room) -> Size {
  min(tui.wrap([status(app)], room.columns).size, room.spare_rows())
}

fn status(app: App) -> Run {
  bench = app.report.bench
  trial = app.trial else return Run {
    text: advice(not bench.goals.is_empty(), bench.tapes is not none),
    style: look.plain,
  }

  total = trial.total.with_commas()
  if not trial.is_done() {
    return Run { text: "Trying: {trial.tried.with_commas()} of {total} tapes", style: look.plain }
  }

  counts = [
    "{trial.passed.with_commas()} pass",
    "{trial.failed.with_commas()} fail",
    "{trial.undecided.with_commas()} undecided",
    "{trial.skipped.with_commas()} skipped",
  ]
  Run { text: "Tried {total} tapes: {counts.join(", ")}", style: look.strong }
}

table advice(has_goals: Bool, has_tapes: Bool) -> Str {
  false | false => "Press a to add a goal, and t to set the tapes."
  false | true  => "No goals yet. Press a to add a goal."
  true  | _     => "No tapes yet. Press t to set the tapes."
}

fn goals(edit app: App, room: Room) {
  count = app.report.bench.goals.size

  // The borders and the headings take three rows.
  height = room.share([:goals], :fixed(min(max(count, 1), room.rows / 3) + 3))
  ui.panel(goals_title(app.report.bench), height: height, padding: (1, 0), () => {
    list = Listing { name: "goals", count, columns: goal_columns }
    is_seen = list.show(room, edit app.selected.goal, (row, column) => {
      goal_cell(app.report.bench, app.trial, row, column)
    })

    index = app.selected.goal
    if ui.is_pressed(:char('a'), help: "add") { app.ask(:goal(none)) }
    if count == 0 { return }
    if ui.is_pressed(:char('e'), help: "edit") { app.ask(:goal(index)) }
    if ui.is_pressed(:char('d'), help: "delete") and is_seen { app.remove_goal(index) }
    if ui.is_pressed(:char('k'), help: "up") { app.move_goal_up(index) }
  })
}

fn goals_title(bench: Bench) -> Text {
  tapes = bench.tapes else return "Goals"
  "Goals (tapes {notation.tape_set_text(tapes)})"
}

fn goal_cell(bench: Bench, trial: Trial?, row: Size, column: Size) -> Cell {
  if column == 0 { return Cell { text: notation.goal_text(bench.goals[row]) } }
  counts = trial?.by_goal else return Cell { text: "" }
  Cell { text: counts[row].with_commas(), align: :right }
}

fn counterexamples(edit app: App, room: Room) {
  // A run that was opened here comes back here, whether Esc, undo or a reload closed it.
  if room.focused is :counterexamples { ui.autofocus("counterexamples") }

  title = "Counterexamples (step limit {app.report.bench.step_limit.with_commas()})"
  ui.panel(title, height: room.share([:counterexamples], :fill), padding: (1, 0), () => {
    listed = app.trial?.listed else []
    app.selected.counterexample = ui.table_list(
      "counterexamples",
      examples_view.columns,
      listed.size,
      app.selected.counterexample,
      (row, column) => finding_cell(listed[row].value, column).show(),
    )

    finding = listed.get(app.selected.counterexample) else return
    if ui.is_pressed(:enter, help: "open") { app.open_counterexample(copy finding.example) }
  })
}

fn finding_cell(finding: Finding, column: Size) -> Cell {
  examples_view.cell(
    column,
    finding.example,
    finding.steps,
    () => finding.verdict,
    () => look.got_text(finding.got),
  )
}
