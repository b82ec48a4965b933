// Keeps the bench on the screen in step with its file.
import extra/term_ui as ui
import extra/tui { Run }
import ./app { App, Saving }
import ./bench_file { BenchFile }
import ./look
import ./report { Report }
import ./room { min_panel_rows }
import ./saver { Risk, Saver, Unsaved }
import ./view

const retry_delay = 5s
const warning_time = 6s

// Three warnings usually take two rows each at 60 columns. They keep that much even if it leaves no
// room for a panel.
const usual_warning_rows = 6

const undo_question = "Undo the reload? The version loaded from the file will be lost. "
  + "y goes ahead, and any other key cancels."

pub type Workspace { pub readonly app: App, pub readonly saver: Saver, load_problem: Text? = none }

pub fn Workspace.open(take path: Path) -> Workspace {
  file = BenchFile.open(path)
  Workspace { app: App.new(file.saved.bench), saver: Saver.new(file) }
}

// Returns the work that couldn't be saved.
pub fn Workspace.close(edit self) -> List<Unsaved> { @saver.finish(@app.version.value) }

pub fn Workspace.show(edit self) {
  // Only `retest` runs the examples, and it saves the bench first.
  claim never uses Report.of except [App.retest]
  claim never uses Report.revised except [App.retest]

  ui.with_size((columns, rows) => {
    with Saving = edit @saver { view.show(edit @app) }
    if ui.is_pressed(:char('r')) { @reload() }
    if @saver.should_retry() and ui.every("save", retry_delay) {
      @saver.try_to_save(@app.version.value)
    }

    if @load_problem is some(problem) and ui.after(problem, warning_time) { @load_problem = none }
    var spare_rows = max(rows - min_panel_rows, usual_warning_rows)
    if @app.asks_to_undo { spare_rows -= show_question(columns) }
    show_warnings(@warnings(), columns, max_rows: max(spare_rows, 0))
  })
}

fn Workspace.warnings(self) -> List<Run> {
  var warnings = @saver.risks().map(risk => warning_of(risk))
  if @load_problem is some(problem) {
    warnings.push(Run { text: "Not loaded: {problem}", style: look.bad })
  }

  warnings
}

fn warning_of(risk: Risk) -> Run {
  match risk {
    :set_aside => Run {
      text: "A reload replaced unsaved edits. Undo brings them back, or quitting prints them.",
      style: look.doubtful,
    }
    :file_missing => Run {
      text: "The file is missing. An edit saves it, or q prints it.",
      style: look.bad,
    }
    :save_failed(reason) => Run {
      text: "Not saved: {reason}. (r reloads the file.)",
      style: look.bad,
    }
  }
}

// Returns its height. It's never cut short to make room for a warning.
fn show_question(columns: Size) -> Size {
  ui.text(undo_question, style: look.strong)
  tui.wrap([Run { text: undo_question, style: look.strong }], columns).size
}

// A warning may quote a path or a name of any length. If they don't all fit, the longest are cut
// short.
fn show_warnings(warnings: [Run], columns: Size, max_rows: Size) {
  heights = warnings.map(warning => tui.wrap([warning], columns).size)
  var rows_each = max_rows
  while heights.sum(height => min(height, rows_each)) > max_rows { rows_each -= 1 }
  for warning in warnings {
    ui.column(height: :at_most(rows_each), () => ui.text(warning.text, style: warning.style))
  }
}

// A reload joins the edits that can be undone, although undoing it asks first.
fn Workspace.reload(edit self) {
  found = @saver.reload(@app.version) catch problem {
    @load_problem = problem.message
    return
  }

  @load_problem = none
  loaded = found else return
  with Saving = edit @saver { @app.change(:reload, version => version = loaded) }
}
