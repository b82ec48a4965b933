// The warnings about the file, at the foot of every screen.
import extra/term_ui as ui
import extra/tui { Run }
import ./look
import ./room { min_panel_rows }
import ./saver { Risk }
import ./workspace { Workspace }

const load_warning_time = 6s

// The warnings may take this many rows even if that leaves no room for a panel. At 60 columns, one
// usually takes two rows.
const assured_rows = 6

// `columns` and `rows` are the window's. Undo's question takes its rows from the warnings.
pub fn show(edit workspace: Workspace, columns: Size, rows: Size, question_rows: Size) {
  if workspace.load_problem is some(problem) and ui.after(problem, load_warning_time) {
    workspace.load_problem = none
  }

  var warnings = workspace.saver.risks().map(risk => warning_of(risk))
  if workspace.load_problem is some(problem) {
    warnings.push(Run { text: "Not loaded: {problem}", style: look.bad })
  }

  spare_rows = max(rows - min_panel_rows, assured_rows) - question_rows
  lay_out(warnings, columns, max_rows: max(spare_rows, 0))
}

fn warning_of(risk: Risk) -> Run {
  match risk {
    :set_aside => Run {
      text: "A reload replaced unsaved edits. Undo brings them back, or quitting prints them.",
      style: look.doubtful,
    }
    :file_missing => Run {
      text: "The file is missing. An edit saves it, or q prints it.",
      style: look.bad,
    }
    :save_failed(reason) => Run {
      text: "Not saved: {reason}. (r reloads the file.)",
      style: look.bad,
    }
  }
}

// A warning may quote a path or a name of any length. If they don't all fit, the longest are cut
// short.
fn lay_out(warnings: [Run], columns: Size, max_rows: Size) {
  heights = warnings.map(warning => tui.wrap([warning], columns).size)
  var rows_each = max_rows
  while heights.sum(height => min(height, rows_each)) > max_rows { rows_each -= 1 }
  for warning in warnings {
    ui.column(height: :at_most(rows_each), () => ui.text(warning.text, style: warning.style))
  }
}
