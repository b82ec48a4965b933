// What a strip should look like, worked out from the plain simulator's configurations.
import ./helpers { Snapshot }
import ./screen { Grid, pixels }

// `symbols` take the five colors in turn.
pub fn plain_color(symbol: Char, symbols: [Char]) -> Char {
  if symbol == '_' { return '.' }
  index = symbols.find(symbol) else panic("{symbol} isn't one of the symbols")
  Char("cymgb"[index % 5])
}

// The first and last cells that the run visits or has a symbol in.
pub fn plain_extent(history: [Snapshot]) -> (Int, Int) {
  cells = history[0].marks.keys() + history.map(now => now.head)
  (cells.min() else 0, cells.max() else 0)
}

// Which of `count` steps or cells each pixel shows. They all get the same number of pixels, or if
// there isn't room, some are picked at even distances, with the first and the last.
fn spread(count: Int, room: Int) -> List<Int> {
  if count <= room {
    return List.filled_by(room - room % count, pixel => pixel / (room / count))
  }

  List.filled_by(room - 1, pixel => pixel * count / room) + [count - 1]
}

// A strip keeps no more than `kept` steps or cells, and its pixels are spread over those.
fn spread_kept(count: Int, kept: Int, room: Int) -> List<Int> {
  samples = spread(count, min(count, kept))
  spread(samples.size, room).map(sample => samples[sample])
}

// `strip` has to have room for two pixels each way, and for no more than it keeps.
pub fn expect_strip(strip: Grid, history: [Snapshot], symbols: [Char], step: Int) {
  (width, height) = (strip[0].size - 1, 2 * strip.size)
  (first, last) = plain_extent(history)
  steps = spread_kept(history.size, 512, height)
  cells = spread_kept(last - first + 1, 256, width).map(cell => first + cell)
  var picture = List.filled(height, ".".repeat(width))
  for y, shown in steps {
    now = history[shown]
    var line = cells.map(cell => {
      if cell == now.head { return 'R' }
      plain_color(now.marks.get(cell) else '_', symbols)
    })

    // The head is never left out, even if its cell is.
    line[cells.count(cell => cell <= now.head) - 1] = 'R'
    picture[y] = Text.from_chars(line).pad_end(width, '.')
  }

  expect pixels(strip) == picture

  // The pointer is at a row that shows the step, or that's within a pixel of it.
  expect strip.count(row => row[0].char != ' ') == 1
  pointer = strip.find_where(row => row[0].char == '▸') else panic("there's no pointer")
  var slack = if history.size <= height { 0 } else { history.size.ceil_div(height) }

  // Where steps aren't all kept, a pixel shows the kept one before its own.
  if history.size > 512 { slack += history.size.ceil_div(512) }
  expect steps[2 * pointer..].first_items(2).any(shown => (shown - step).abs() <= slack)
}
