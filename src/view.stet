// What the screen shows, and what each key does.
import extra/term_ui as ui
import ./app { App }
import ./coverage_view
import ./examples_view
import ./table_view

// This runs again after every key or timer, so change the state only inside a handler, such as
// `if ui.is_pressed(…)` or `if ui.every(…)`.
pub fn show(edit app: App) {
  overview(edit app)
  if ui.is_pressed(:char('q'), help: "quit") { ui.quit() }
  ui.key_help()
}

fn overview(edit app: App) {
  ui.with_size((_, rows) => {
    table_view.show(edit app, max_rows: max(rows / 3, 2))
    examples_view.show(edit app)
    coverage_view.show(edit app, max_rows: rows / 7)
  })
}
