// Keeps the bench on the screen in step with its file.
import extra/term_ui as ui
import extra/tui { Run }
import ./app { App }
import ./bench { Bench }
import ./bench_file { BenchFile }
import ./look
import ./report { Report }
import ./room { min_panel_rows }
import ./view

const save_delay = 100ms
const retry_delay = 5s
const warning_time = 6s

// The three warnings usually take two rows each at 60 columns. They keep that much even if it
// leaves no room for a panel.
const usual_warning_rows = 6

pub type Workspace {
  pub readonly app: App,
  // Each bench that a reload replaced before it was saved, until it's back on the screen.
  pub readonly set_aside: List<Frozen<Bench>> = [],
  file: BenchFile,
  save_problem: Text? = none,
  load_problem: Text? = none,
}

pub fn Workspace.open(take path: Path) -> Workspace {
  file = BenchFile.open(path)
  Workspace { app: App.new(file.saved), file }
}

pub fn Workspace.save(edit self) { @file.save(@app.report.bench) }

pub fn Workspace.text_for(self, bench: Bench) -> Text { @file.text_for(bench) }

pub fn Workspace.show(edit self) {
  // Running the examples can take longer than the program has left after a signal. So they're never
  // run on a changed bench until its save has been tried.
  claim before Report.revised(_, bench) { BenchFile.save(_, bench) called }
  claim never uses Report.of except [Report.revised]

  ui.with_size((columns, rows) => {
    view.show(edit @app)
    if ui.is_pressed(:char('r')) { @reload() }
    @set_aside.retain(bench => bench.value != @app.report.bench)
    @autosave()
    if @load_problem is some(problem) and ui.after(problem, warning_time) { @load_problem = none }
    show_warnings(@warnings(), columns, max_rows: max(rows - min_panel_rows, usual_warning_rows))
  })
}

fn Workspace.warnings(self) -> List<Run> {
  var warnings = List<Run>()
  if not @set_aside.is_empty() {
    warnings.push(Run {
      text: "A reload replaced unsaved edits. Undo brings them back, or quitting prints them.",
      style: look.doubtful,
    })
  }

  if @save_problem is some(problem) {
    warnings.push(Run { text: "Not saved: {problem}. (r reloads the file.)", style: look.bad })
  }

  if @load_problem is some(problem) {
    warnings.push(Run { text: "Not loaded: {problem}", style: look.bad })
  }

  warnings
}

// A warning may quote a path or a name of any length. If they don't all fit, the longest are cut
// short.
fn show_warnings(warnings: [Run], columns: Size, max_rows: Size) {
  heights = warnings.map(warning => tui.wrap([warning], columns).size)
  var rows_each = max_rows
  while heights.sum(height => min(height, rows_each)) > max_rows { rows_each -= 1 }
  for warning in warnings {
    ui.column(height: :at_most(rows_each), () => ui.text(warning.text, style: warning.style))
  }
}

fn Workspace.autosave(edit self) {
  if @file.is_saved(@app.report.bench) {
    @save_problem = none
  } else if ui.every("save", if @save_problem is none { save_delay } else { retry_delay }) {
    @save() catch problem { @save_problem = problem.message }
  }
}

// Loading is an edit like any other, so undo brings back whatever it replaced.
fn Workspace.reload(edit self) {
  was_saved = @file.is_saved(@app.report.bench)
  @file.reload() catch problem {
    @load_problem = problem.message
    return
  }

  @load_problem = none
  if not was_saved { @set_aside.push(Frozen.of(@app.report.bench)) }
  @app.change(bench => bench = copy @file.saved)
}
