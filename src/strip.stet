// A picture of a whole run. Time goes down it, and the tape goes across.
import extra/tui { Color, Frame, Style }
import ./look
import ./run { Run }
import ./tape { Span, Symbol, blank }

// A long run's tapes wouldn't fit in memory, so a strip samples them, more finely than a screen can
// show.
const sampled_steps = 512
const sampled_cells = 256

pub type Strip { last_step: Size, extent: Span, samples: List<Sample> }

data Sample { head: Int, symbols: List<Symbol> }

type Pixel = head | symbol(Symbol)

// Samples the steps that `run` has taken, over the cells of `extent`.
pub fn Strip.of(take run: Run, extent: Span) -> Strip {
  last_step = run.steps()
  (rows, columns) = (min(last_step + 1, sampled_steps), min(extent.size(), sampled_cells))
  var samples = List<Sample>()
  for row in reverse 0..rows {
    run.seek(rescale(row, rows, last_step + 1))
    symbols = List.filled_by(
      columns,
      column => run.tape.at(extent.first + rescale(column, columns, extent.size())),
    )
    samples.push(Sample { head: run.tape.head, symbols })
  }

  samples.reverse()
  Strip { last_step, extent, samples }
}

// Maps one of `from` places to one of `to`. The ends map to the ends, so that the first and last
// tapes are always in the picture.
fn rescale(index: Int, from: Int, to: Int) -> Int {
  require 0 <= index < from and to > 0

  claim 0 <= result < to

  if index == 0 { 0 } else if index == from - 1 { to - 1 } else { index * to / from }
}

// Each character holds two pixels, one above the other. The first column has a pointer to `step`.
pub fn Strip.draw(self, edit frame: Frame, step: Size, symbols: [Symbol]) {
  width = fitted(@extent.size(), frame.columns - 1)
  height = fitted(@last_step + 1, 2 * frame.rows)
  if width <= 0 or height == 0 { return }

  for y in 0..height by 2 {
    for x in 0..width {
      upper = color(@pixel(x, y, width, height), symbols)
      lower = if y + 1 < height { color(@pixel(x, y + 1, width, height), symbols) } else { none }
      put_pixels(edit frame, x + 1, y / 2, upper, lower)
    }
  }

  frame.put(0, rescale(step, @last_step + 1, height) / 2, "▸", look.strong)
}

// What's small is enlarged by a whole number, so that its cells stay equal. What's large is
// squeezed.
fn fitted(size: Int, room: Int) -> Int {
  if size <= room { room / size * size } else { room }
}

// If the head's own cell is left out, the head takes the place of the nearest one on its left. So
// nothing is ever shown on the wrong side of it.
fn Strip.pixel(self, x: Int, y: Int, width: Int, height: Int) -> Pixel {
  sample = @samples[rescale(y, height, @samples.size)]
  columns = sample.symbols.size
  position = @position_at(x, width, columns)
  is_head = position == sample.head
    or (position < sample.head
      and (x == width - 1 or sample.head < @position_at(x + 1, width, columns)))

  if is_head { :head } else { :symbol(sample.symbols[rescale(x, width, columns)]) }
}

// The cell that a pixel shows, when each sample has this many columns.
fn Strip.position_at(self, x: Int, width: Int, columns: Int) -> Int {
  @extent.first + rescale(rescale(x, width, columns), columns, @extent.size())
}

fn color(pixel: Pixel, symbols: [Symbol]) -> Color? {
  match pixel {
    :head => :red
    :symbol(symbol) => if symbol == blank { none } else { look.symbol_color(symbol, symbols) }
  }
}

fn put_pixels(edit frame: Frame, column: Int, row: Int, upper: Color?, lower: Color?) {
  match (upper, lower) {
    (none, none) => {}
    (none, some(below)) => frame.put(column, row, "▄", Style { color: below })
    (some(above), _) if upper == lower => frame.put(column, row, "█", Style { color: above })
    (some(above), _) =>
      frame.put(column, row, "▀", Style { color: above, background: lower else :usual })
  }
}
