// How the overview and the goals' screen make do with a small window.
import extra/term_ui as ui
import ./app { Panel }

// A border, headings, one row and a border.
pub const min_panel_rows = 4

// Every panel shows a row in 13 rows, and the list of keys may take two more.
const min_rows_for_all = 15

// A long name is cut short in any window. In one that's narrower than this, too little of it may be
// left to tell it from the others.
const min_columns_to_cut = 60

// The part of the window that's above the warnings, and the panel that matters most in it.
pub data Room { columns: Size, rows: Size, focused: Panel }

// A short window gives all of its room to the panel that has the focus.
pub fn Room.is_short(self) -> Bool { @rows < min_rows_for_all }

pub fn Room.is_narrow(self) -> Bool { @columns < min_columns_to_cut }

// The rows that other things may take. They give way to a panel, unless there's no room for one
// anyway.
pub fn Room.spare_rows(self) -> Size { Size.of(@rows - min_panel_rows) else @rows }

// The size of an element that holds these panels. One that's out of sight is still drawn, with no
// size, so that Tab reaches it.
pub fn Room.share(self, panels: [Panel], usual: ui.Length) -> ui.Length {
  if not @is_short() { usual } else if panels.has(@focused) { :fill } else { :fixed(0) }
}
