// Keeps the bench on the screen in step with its file.
import extra/term_ui as ui
import extra/tui { Run }
import ./app { App, Saving }
import ./bench_file { BenchFile, FileProblem }
import ./look
import ./report { Report }
import ./room { min_panel_rows }
import ./version { Version }
import ./view

const retry_delay = 5s
const warning_time = 6s

// Three warnings usually take two rows each at 60 columns. They keep that much even if it leaves no
// room for a panel.
const usual_warning_rows = 6

const undo_question = "Undo the reload? The version loaded from the file will be lost. "
  + "y goes ahead, and any other key cancels."

pub type Workspace {
  pub readonly app: App,
  set_aside: List<Frozen<SetAside>> = [],
  saver: Saver,
  load_problem: Text? = none,
}

// A bench that a reload replaced before it was saved, until it's back on the screen. If its file
// had gone, so had its comments, and it keeps the text that has them.
data SetAside { version: Frozen<Version>, text: Text? }

type Saver { file: BenchFile }

fn Saver.try_to_save(edit self, version: Version) {
  // The file's status keeps the reason.
  @file.save(version) catch FileProblem(_) {}
}

Saver is Saving {
  fn save(edit self, version: Version) -> Saving.save {
    claim BenchFile.save(_, version) called

    @try_to_save(version)
    :ok
  }
}

pub fn Workspace.open(take path: Path) -> Workspace {
  file = BenchFile.open(path)
  Workspace { app: App.new(file.saved.bench), saver: Saver { file } }
}

// The last try, on quitting. A file that's missing is only written again for an edit.
pub fn Workspace.save(edit self) {
  if @saver.file.status is :missing { fail FileProblem { message: "the file is missing" } }

  @saver.file.save(@app.version.value)
}

fn Workspace.is_file_missing(self) -> Bool { @saver.file.status.is_missing() }

pub fn Workspace.text(self) -> Text { @saver.file.extras.text_for(@app.version.value) }

pub fn Workspace.set_aside_texts(self) -> List<Text> {
  @set_aside.map(work => work.text else @saver.file.extras.text_for(work.version.value))
}

pub fn Workspace.show(edit self) {
  // Only `retest` runs the examples, and it saves the bench first.
  claim never uses Report.of except [App.retest]
  claim never uses Report.revised except [App.retest]

  ui.with_size((columns, rows) => {
    with Saving = edit @saver { view.show(edit @app) }
    if ui.is_pressed(:char('r')) { @reload() }
    @set_aside.retain(work => work.version.bench != @app.report.bench)
    if @saver.file.status is :failed(_) and ui.every("save", retry_delay) {
      @saver.try_to_save(@app.version.value)
    }

    if @load_problem is some(problem) and ui.after(problem, warning_time) { @load_problem = none }
    var spare_rows = max(rows - min_panel_rows, usual_warning_rows)
    if @app.asks_to_undo { spare_rows -= show_question(columns) }
    show_warnings(@warnings(), columns, max_rows: max(spare_rows, 0))
  })
}

fn Workspace.warnings(self) -> List<Run> {
  var warnings = List<Run>()
  if not @set_aside.is_empty() {
    warnings.push(Run {
      text: "A reload replaced unsaved edits. Undo brings them back, or quitting prints them.",
      style: look.doubtful,
    })
  }

  if @is_file_missing() {
    warnings.push(Run {
      text: "The file is missing. An edit saves it, or q prints it.",
      style: look.bad,
    })
  }

  if @saver.file.status is :failed(save) {
    warnings.push(Run { text: "Not saved: {save.reason}. (r reloads the file.)", style: look.bad })
  }

  if @load_problem is some(problem) {
    warnings.push(Run { text: "Not loaded: {problem}", style: look.bad })
  }

  warnings
}

// Returns its height. It's never cut short to make room for a warning.
fn show_question(columns: Size) -> Size {
  ui.text(undo_question, style: look.strong)
  tui.wrap([Run { text: undo_question, style: look.strong }], columns).size
}

// A warning may quote a path or a name of any length. If they don't all fit, the longest are cut
// short.
fn show_warnings(warnings: [Run], columns: Size, max_rows: Size) {
  heights = warnings.map(warning => tui.wrap([warning], columns).size)
  var rows_each = max_rows
  while heights.sum(height => min(height, rows_each)) > max_rows { rows_each -= 1 }
  for warning in warnings {
    ui.column(height: :at_most(rows_each), () => ui.text(warning.text, style: warning.style))
  }
}

// Loading is a change like any other, so undo brings back whatever it replaced.
fn Workspace.reload(edit self) {
  was_saved = @saver.file.is_saved(@app.version.value)
  text: Text? = if @is_file_missing() { @text() } else { none }
  is_loaded = @saver.file.reload(@app.version.value) catch problem {
    @load_problem = problem.message
    return
  }

  @load_problem = none
  if not is_loaded { return }
  if not was_saved {
    @set_aside.push(Frozen.of(SetAside { version: @app.version, text }))
  }

  loaded = copy @saver.file.saved
  with Saving = edit @saver { @app.change(:reload, version => version = loaded) }
}
