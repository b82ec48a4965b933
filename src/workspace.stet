// A sitting at the bench: the state of the interface, and the file that's kept in step with it.
import ./app { App, Saving }
import ./bench_file { BenchFile }
import ./pace { Pace }
import ./saver { Saver, Unsaved }

pub type Workspace {
  pub app: App,
  pub saver: Saver,
  pace: Pace,
  // Why the last reload failed, for as long as the screen says so.
  pub load_problem: Text? = none,
}

pub fn Workspace.open(take path: Path) -> Workspace {
  file = BenchFile.open(path)
  Workspace { app: App.new(file.saved.bench), saver: Saver.new(file), pace: Pace.new() }
}

// A reload joins the edits that can be undone, although undoing it asks first.
pub fn Workspace.reload(edit self) {
  found = @saver.reload(@app.version) catch problem {
    @load_problem = problem.message
    return
  }

  @load_problem = none
  loaded = found else return
  with Saving = edit @saver { @app.change(:reload, version => version = loaded) }
}

pub fn Workspace.retry_save(edit self) { @saver.try_to_save(@app.version.value) }

pub fn Workspace.continue_trial(edit self) { @pace.take_turn(edit @app) }

// Returns the work that couldn't be saved.
pub fn Workspace.close(edit self) -> List<Unsaved> { @saver.finish(@app.version.value) }
