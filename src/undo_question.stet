// The question that's asked before a reload is undone.
import extra/term_ui as ui
import extra/tui { Run }
import ./app { App }
import ./look

const text = "Undo the reload? The version loaded from the file will be lost. "
  + "y goes ahead, and any other key cancels."

pub fn take_answer(edit app: App) {
  ui.intercept_keys(event => {
    if event is :key(:char('c'), :ctrl) { return false }
    app.asks_to_undo = false
    if event is :key(:char('y'), :plain) { app.undo() }
    true
  })
}

// Returns its height. It isn't a dialog, so that it covers no warning and no selected row.
pub fn show(columns: Size) -> Size {
  ui.text(text, style: look.strong)
  tui.wrap([Run { text, style: look.strong }], columns).size
}
