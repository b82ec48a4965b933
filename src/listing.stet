// A list whose items can be deleted, which is only allowed while the selected one is seen.
import extra/term_ui as ui
import extra/tui { Style }
import ./room { Room }

pub data Listing {
  name: Str,
  count: Size,
  // With none, it's a plain list that has no headings.
  columns: [ui.TableColumn] = [],
  // The column that tells an item from the others.
  key_column: Size = 0,
  height: ui.Length = :fill,
}

pub data Cell { text: Text, style: Style = Style {}, align: ui.Align = :left }

pub fn Cell.show(self) {
  // Even an empty label would restyle the blanks under it.
  if not @text.is_empty() { ui.label(@text, style: @style, align: @align) }
}

// `cell` is given a row and a column. Returns whether the selected item is seen.
pub fn Listing.show(self, room: Room, edit selected: Size, cell: fn(Size, Size) -> Cell) -> Bool {
  var is_seen = false
  ui.with_size(height: @height, (_, rows) => {
    var legible = List<Size>()
    selected = @show_cells(selected, (row, column) => {
      if column != @key_column { return cell(row, column).show() }
      if show_key(cell(row, column), room) { legible.push(row) }
    })

    heading_rows = if @columns.is_empty() { 0 } else { 1 }
    is_seen = rows > heading_rows and legible.has(selected)
  })

  is_seen
}

// Returns the row that's now selected.
fn Listing.show_cells(self, selected: Size, show_cell: fn(Size, Size)) -> Size {
  if @columns.is_empty() {
    return ui.list(@name, @count, selected, row => show_cell(row, 0))
  }

  ui.table_list(@name, @columns, @count, selected, show_cell)
}

// Returns whether it's legible.
fn show_key(cell: Cell, room: Room) -> Bool {
  if not room.is_narrow() {
    cell.show()
    return true
  }

  var is_whole = false
  ui.with_size(height: :fixed(1), (columns, _) => {
    cell.show()
    is_whole = tui.display_width(cell.text) <= columns
  })

  is_whole
}
