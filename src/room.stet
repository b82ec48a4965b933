// How the overview makes do with a small window.
import extra/term_ui as ui
import ./app { Panel }

// A border, headings, one row and a border.
pub const min_panel_rows = 4

// Every panel shows a row in 13 rows, and the list of keys may take two more.
const min_rows_for_all = 15

// The part of the window that's above the warnings, and the panel that matters most in it.
pub data Room { rows: Size, focused: Panel }

// A short window gives all of its room to the panel that has the focus.
pub fn Room.is_short(self) -> Bool { @rows < min_rows_for_all }

// The size of an element that holds these panels. One that's out of sight is still drawn, with no
// size, so that Tab reaches it.
pub fn Room.share(self, panels: [Panel], usual: ui.Length) -> ui.Length {
  if not @is_short() { usual } else if panels.has(@focused) { :fill } else { :fixed(0) }
}
