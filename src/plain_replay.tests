// What an open example should look like, worked out from the plain simulator's configurations.
import extra/tui { Frame }
import ./helpers { Snapshot, plain_history }
import ./plain_strip { expect_strip, plain_color, plain_extent }
import ./screen { Glyph, Grid, grid, initial, text_of }
import ./setup { Setup }

// `first_cell` is the leftmost one to show, or none if the tape should follow the head.
pub data Scene { setup: Setup, symbols: List<Char>, step: Int, last_step: Int, first_cell: Int? }

// The cells that are on the screen.
pub data Shown { first: Int, count: Int }

// The screen has to be wide enough for the labels to be whole.
pub fn Scene.expect_on(self, frame: Frame) -> ignorable Shown {
  history = plain_history(@setup, @last_step)
  now = history[@step]
  screen = grid(frame)
  expect_strip(panel(screen, "Whole run"), history, @symbols, @step)

  title = "Step {@step} of {@last_step}, head at cell {now.head}"
  lines = panel(screen, title).map(row => copy row[1..row.size - 1]).reversed()
  (rule, marks, rows) = (lines[0], lines[1], lines[2..])
  expect text_of(rule).trim() == @rule_line(now)

  // The current tape is the lowest. It says where the cells are, and the others have to line up.
  columns = cell_columns(rows[0])
  head_index = columns.find_where(column => rows[0][column].style.reverse)
  first = @first_cell else (now.head - (head_index else panic("the head isn't shown")))
  for back, row in rows {
    if back > @step {
      expect text_of(row).is_blank()
      continue
    }

    earlier = history[@step - back]
    expect text_of(row[..columns[0]]).words().list().join(" ") == "{@step - back} {earlier.state}"
    expect cell_columns(row) == columns
    for index, column in columns {
      symbol = earlier.marks.get(first + index) else '_'
      style = row[column].style
      expect row[column].char == symbol and initial(style.color) == plain_color(symbol, @symbols)
      expect style.reverse == (first + index == earlier.head) and style.bold == (back == 0)
    }
  }

  // Either the whole tape is shown, or it fills the panel and says where there's more.
  (leftmost, rightmost) = plain_extent(history)
  var expected = List.filled(marks.size, ' ')
  if first > leftmost { overwrite(edit expected, columns[0], "< more") }
  if first + columns.size <= rightmost { overwrite(edit expected, marks.size - 6, "more >") }
  if expected.has('m') { expect columns.last() == marks.size - 1 }
  if columns.get(now.head - first) is some(column) { expected[column] = '▲' }
  expect text_of(marks) == Text.from_chars(expected)
  Shown { first, count: columns.size }
}

fn Scene.rule_line(self, now: Snapshot) -> Text {
  symbol = now.marks.get(now.head) else '_'
  for rule in @setup.machine.rules {
    if rule.state == now.state and rule.reads == symbol {
      move = match rule.move {
        :left => "L"
        :right => "R"
        :stay => "S"
      }

      return "Active rule: {now.state} {symbol} -> {rule.writes} {move} {rule.next}"
    }
  }

  if now.state is "accept" | "reject" | "halt" { return "Stopped in {now.state}" }
  "Missing rule: {now.state} {symbol} -> ?"
}

// What's inside the border of the panel that has this title.
fn panel(screen: Grid, title: Str) -> Grid {
  for top, row in screen {
    (before, some(_)) = text_of(row).cut_text("╭ {title} ") else continue
    left = before.char_count()
    width = row[left..].find_where(glyph => glyph.char == '╮') else panic("it has no right edge")
    height = screen[top..].find_where(line => line[left].char == '╰') else panic("it has no bottom")
    return screen[top + 1..top + height].map(line => copy line[left + 1..left + width])
  }

  panic("{title} isn't in {screen.map(row => text_of(row)).join("\n")}")
}

// A row of the stack has the step, the state and then the cells.
fn cell_columns(row: [Glyph]) -> List<Int> {
  text = text_of(row)
  label_size = text.words().list()[..2].sum(word => word.size)
  copy List
    .filled_by(row.size, column => column)
    .filter(column => row[column].char != ' ')[label_size..]
}

fn overwrite(edit line: List<Char>, column: Int, text: Str) {
  for index, char in text.char_list() { line[column + index] = char }
}
