// The machine's table, with a row for each state and a column for each symbol.
import unicode
import extra/term_ui as ui
import extra/tui { Frame, Style }
import ./app { App, Selection }
import ./look
import ./machine { Slot }
import ./notation
import ./report { Report }
import ./room { Room }

const gap = 2

pub fn show(edit app: App, room: Room, max_rows: Size) {
  panel_height = room.share([:table], :auto)
  ui.panel("Table: write, move, next state", height: panel_height, padding: (1, 0), () => {
    var is_cursor_seen = false
    ui.control("table", has_focus => {
      height = min(app.report.states.size + 1, max_rows)
      ui.canvas(height: :fixed(height), (edit frame) => {
        draw(edit frame, app.report.value, app.selected, has_focus)
        is_cursor_seen = shows_cursor(frame, app, room)
      })
    })

    if ui.is_pressed(:up) { app.move_cursor(-1, 0) }
    if ui.is_pressed(:down) { app.move_cursor(1, 0) }
    if ui.is_pressed(:left) { app.move_cursor(0, -1) }
    if ui.is_pressed(:right) { app.move_cursor(0, 1) }
    if ui.is_pressed(:page_up) { app.move_cursor(1 - max_rows, 0) }
    if ui.is_pressed(:page_down) { app.move_cursor(max_rows - 1, 0) }

    if ui.is_pressed(:enter, help: "edit") { app.ask(:rule(app.cursor())) }
    if ui.is_pressed(:char('a'), help: "add") { app.ask(:rule(none)) }
    if ui.is_pressed(:char('d'), help: "delete") and is_cursor_seen {
      app.remove_rule(app.cursor())
    }

    if ui.is_pressed(:char('s'), help: "start here") { app.start_at_cursor() }
  })
}

// Returns the width of a state's name, the column where the places begin, and the width of each.
fn measure(frame: Frame, report: Report) -> (Size, Size, Size) {
  name_width = min(look.state_width(report), frame.columns / 3)
  (name_width, name_width + 2 + gap, name_width + "1 R ".size)
}

// The table scrolls with the cursor, so that's in view if there's room for any place at all.
fn shows_cursor(frame: Frame, app: App, room: Room) -> Bool {
  if frame.rows < 2 { return false }
  if not room.is_narrow() { return true }

  // The last column is for the arrows.
  (name_width, left, width) = measure(frame, app.report.value)
  (text, _) = contents(app.report.value, app.cursor())
  tui.display_width(app.cursor().state) <= name_width
    and tui.display_width(text) <= min(width, frame.columns - 1 - left)
}

fn draw(edit frame: Frame, report: Report, selected: Selection, has_focus: Bool) {
  (name_width, left, width) = measure(frame, report)
  rows = min(frame.rows - 1, report.states.size)
  columns = ((frame.columns - left) / (width + gap)).clamp(1, report.symbols.size)
  first_row = look.first_shown(selected.row, report.states.size, rows)
  first_column = look.first_shown(selected.column, report.symbols.size, columns)
  for x in 0..columns {
    frame.put(left + x * (width + gap), 0, "{report.symbols[first_column + x]}", look.strong)
  }

  for y in 0..rows {
    state = report.states[first_row + y]
    if state == report.bench.machine.start { frame.put(0, y + 1, "▸", look.strong) }
    frame.put(2, y + 1, tui.truncate(state, name_width), look.strong)
    for x in 0..columns {
      (text, style) = contents(report, Slot { state, symbol: report.symbols[first_column + x] })
      is_selected =
        has_focus and (first_row + y, first_column + x) == (selected.row, selected.column)
      padded = unicode.pad_end(tui.truncate(text, width), width)
      frame.put(left + x * (width + gap), y + 1, padded, Style { ..style, reverse: is_selected })
    }
  }

  // These arrows point to the parts that don't fit.
  right = frame.columns - 1
  if first_column > 0 { frame.put(left - gap, 0, "←", look.muted) }
  if first_column + columns < report.symbols.size { frame.put(right, 0, "→", look.muted) }
  if first_row > 0 { frame.put(right, 1, "↑", look.muted) }
  if first_row + rows < report.states.size { frame.put(right, rows, "↓", look.muted) }
}

fn contents(report: Report, slot: Slot) -> (Text, Style) {
  machine = report.bench.machine
  if machine.find(slot) is some(index) {
    style = if report.unused.has(index) { look.doubtful } else { look.plain }
    return (notation.action_text(machine.rules[index]), style)
  }

  if report.needed_by(slot) > 0 { ("missing", look.bad) } else { ("·", look.muted) }
}
