// Keeps the bench on the screen in step with its file.
import extra/term_ui as ui
import extra/tui { Run }
import ./app { App, Saving }
import ./bench { Bench }
import ./bench_file { BenchFile }
import ./look
import ./report { Report }
import ./room { min_panel_rows }
import ./view

const retry_delay = 5s
const warning_time = 6s

// The three warnings usually take two rows each at 60 columns. They keep that much even if it
// leaves no room for a panel.
const usual_warning_rows = 6

pub type Workspace {
  pub readonly app: App,
  // Each bench that a reload replaced before it was saved, until it's back on the screen.
  pub readonly set_aside: List<Frozen<Bench>> = [],
  saver: Saver,
  load_problem: Text? = none,
}

// There's a problem for as long as an edit is waiting to be saved.
type Saver { file: BenchFile, problem: Text? = none }

fn Saver.try_to_save(edit self, bench: Bench) {
  @problem = none
  @file.save(bench) catch e { @problem = e.message }
}

Saver is Saving {
  fn save(edit self, bench: Bench) -> Saving.save {
    claim BenchFile.save(_, bench) called

    @try_to_save(bench)
    :ok
  }
}

pub fn Workspace.open(take path: Path) -> Workspace {
  file = BenchFile.open(path)
  Workspace { app: App.new(file.saved), saver: Saver { file } }
}

pub fn Workspace.save(edit self) { @saver.file.save(@app.report.bench) }

pub fn Workspace.text_for(self, bench: Bench) -> Text { @saver.file.text_for(bench) }

pub fn Workspace.show(edit self) {
  // Only `retest` runs the examples, and it saves the bench first.
  claim never uses Report.of except [App.retest]
  claim never uses Report.revised except [App.retest]

  ui.with_size((columns, rows) => {
    with Saving = edit @saver { view.show(edit @app) }
    if ui.is_pressed(:char('r')) { @reload() }
    @set_aside.retain(bench => bench.value != @app.report.bench)
    if @saver.problem is not none and ui.every("save", retry_delay) {
      @saver.try_to_save(@app.report.bench)
    }

    if @load_problem is some(problem) and ui.after(problem, warning_time) { @load_problem = none }
    show_warnings(@warnings(), columns, max_rows: max(rows - min_panel_rows, usual_warning_rows))
  })
}

fn Workspace.warnings(self) -> List<Run> {
  var warnings = List<Run>()
  if not @set_aside.is_empty() {
    warnings.push(Run {
      text: "A reload replaced unsaved edits. Undo brings them back, or quitting prints them.",
      style: look.doubtful,
    })
  }

  if @saver.problem is some(problem) {
    warnings.push(Run { text: "Not saved: {problem}. (r reloads the file.)", style: look.bad })
  }

  if @load_problem is some(problem) {
    warnings.push(Run { text: "Not loaded: {problem}", style: look.bad })
  }

  warnings
}

// A warning may quote a path or a name of any length. If they don't all fit, the longest are cut
// short.
fn show_warnings(warnings: [Run], columns: Size, max_rows: Size) {
  heights = warnings.map(warning => tui.wrap([warning], columns).size)
  var rows_each = max_rows
  while heights.sum(height => min(height, rows_each)) > max_rows { rows_each -= 1 }
  for warning in warnings {
    ui.column(height: :at_most(rows_each), () => ui.text(warning.text, style: warning.style))
  }
}

// Loading is an edit like any other, so undo brings back whatever it replaced.
fn Workspace.reload(edit self) {
  was_saved = @saver.file.is_saved(@app.report.bench)
  @saver.file.reload() catch problem {
    @load_problem = problem.message
    return
  }

  (@saver.problem, @load_problem) = (none, none)
  if not was_saved { @set_aside.push(Frozen.of(@app.report.bench)) }
  loaded = copy @saver.file.saved
  with Saving = edit @saver { @app.change(bench => bench = loaded) }
}
