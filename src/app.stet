// The state of the interface, and what the student can do to it. It knows nothing about the screen.
import ./bench { Bench }
import ./report { Report }

pub data App {
  report: Frozen<Report>,  // The whole App is copied for each key, and a report can be large.
  selected: Selection = Selection {},
}

// The cursor's place in the table, and in each list.
pub data Selection {
  row: Size = 0,
  column: Size = 0,
  example: Size = 0,
  missing: Size = 0,
  unused: Size = 0,
}

pub fn App.new(take bench: Bench) -> App { App { report: Frozen.of(Report.of(bench)) } }

// The cursor stops at the edges of the table.
pub fn App.move_cursor(edit self, rows: Int, columns: Int) {
  @selected.row = (@selected.row + rows).clamp(0, @report.states.size - 1)
  @selected.column = (@selected.column + columns).clamp(0, @report.symbols.size - 1)
}
