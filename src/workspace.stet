// Keeps the bench on the screen in step with its file.
import extra/term_ui as ui
import ./app { App }
import ./bench { Bench }
import ./bench_file { BenchFile }
import ./look
import ./view

const save_delay = 100ms
const retry_delay = 5s
const warning_time = 6s

pub type Workspace {
  pub readonly app: App,
  // Each bench that a reload replaced before it was saved, until it's back on the screen.
  pub readonly set_aside: List<Frozen<Bench>> = [],
  file: BenchFile,
  save_problem: Text? = none,
  load_problem: Text? = none,
}

pub fn Workspace.open(take path: Path) -> Workspace {
  file = BenchFile.open(path)
  Workspace { app: App.new(file.saved), file }
}

pub fn Workspace.save(edit self) { @file.save(@app.report.bench) }

pub fn Workspace.show(edit self) {
  view.show(edit @app)
  if ui.is_pressed(:char('r')) { @reload() }
  @set_aside.retain(bench => bench.value != @app.report.bench)
  @autosave()

  if not @set_aside.is_empty() {
    ui.text(
      "A reload replaced unsaved edits. Undo brings them back, or quitting prints them.",
      style: look.doubtful,
    )
  }

  if @save_problem is some(problem) {
    ui.text("Not saved: {problem}. (r reloads the file.)", style: look.bad)
  }

  if @load_problem is some(problem) {
    ui.text("Not loaded: {problem}", style: look.bad)
    if ui.after(problem, warning_time) { @load_problem = none }
  }
}

fn Workspace.autosave(edit self) {
  if @file.is_saved(@app.report.bench) {
    @save_problem = none
  } else if ui.every("save", if @save_problem is none { save_delay } else { retry_delay }) {
    @save() catch problem { @save_problem = problem.message }
  }
}

// Loading is an edit like any other, so undo brings back whatever it replaced.
fn Workspace.reload(edit self) {
  was_saved = @file.is_saved(@app.report.bench)
  @file.reload() catch problem {
    @load_problem = problem.message
    return
  }

  @load_problem = none
  if not was_saved { @set_aside.push(Frozen.of(@app.report.bench)) }
  @app.change(bench => bench = copy @file.saved)
}
