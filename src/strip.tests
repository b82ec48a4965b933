import ./helpers { plain_history, random_setup, short_setup }
import ./plain_strip { expect_strip, plain_extent }
import ./screen { Grid, grid, pixels, text_of }

// The machine walks right, and leaves a trail of ones.
fn trail(steps: Size) -> Strip {
  var run = Run.new(short_setup("a_1Ra"))
  run.seek(steps)
  Strip.of(run, Span { first: 0, last: steps })
}

fn Strip.sketch(self, width: Size, height: Size) -> List<Text> {
  List.filled_by(height, y => Text.from_chars(List.filled_by(width, x => {
    if @pixel(x, y, width, height) is :symbol(symbol) { symbol } else { '@' }
  })))
}

test "a short run has a row for each step" {
  expect trail(2).sketch(3, 3) == ["@__", "1@_", "11@"]
  expect trail(1).sketch(4, 4) == ["@@__", "@@__", "11@@", "11@@"]
}

test "a long run is squeezed, and keeps its first tape, its last tape and the head" {
  expect trail(9999).sketch(4, 2) == ["@___", "111@"]
  expect trail(9999).sketch(20, 40).all(row => row.count("@") == 1)
}

test "the pointer follows the step" {
  (step, row) = each((0, 0), (5000, 5), (9999, 9))
  var frame = Frame.new((20, 10))
  trail(9999).draw(edit frame, step, ['1', '_'])
  expect frame.text().lines().find_where(line => line.starts_with("▸")) == row
}

fn Strip.drawn(self, size: (Int, Int), symbols: Str, step: Size = 0) -> Grid {
  var frame = Frame.new(size)
  @draw(edit frame, step, symbols.char_list())
  grid(frame)
}

test "a character shows two steps, with the head in red and a blank left empty" {
  strip = trail(2).drawn((4, 2), "1_")
  expect strip.map(row => text_of(row)) == ["▸▀▄ ", " ▀▀▀"]
  expect pixels(strip) == ["R..", "cR.", "ccR", "..."]
}

test "symbols take five colors in turn, and none is the head's" {
  strip = Strip.of(Run.new(short_setup("", "1123_456")), Span { first: 0, last: 7 })
  expect pixels(strip.drawn((9, 1), "123456_")) == ["Rcym.gbc", "Rcym.gbc"]
}

test "the picture is of the plain simulator's run, whether it's enlarged or squeezed" {
  for seed in 0..400 {
    setup = random_setup(u64(seed))
    history = plain_history(setup, seed % 131)
    (first, last) = plain_extent(history)
    var run = Run.new(setup)
    run.seek(history.size - 1)
    size = (3 + seed % 37, 1 + seed % 23)
    step = seed * 7 % history.size
    strip = Strip.of(run, Span { first, last }).drawn(size, "12_", step)
    expect_strip(strip, history, "12_".char_list(), step)
  }
}

test "the picture is of the plain simulator's run, even if not every step and cell is kept" {
  run_as_written()
  var wide_runs = 0
  for seed in 0..60 {
    setup = random_setup(u64(seed))
    history = plain_history(setup, 512 + 7 * seed)
    (first, last) = plain_extent(history)
    if history.size > 512 and last - first >= 256 { wide_runs += 1 }
    var run = Run.new(setup)
    run.seek(history.size - 1)
    size = (3 + 3 * seed, 1 + seed % 47)
    step = seed * 97 % history.size
    strip = Strip.of(run, Span { first, last }).drawn(size, "12_", step)
    expect_strip(strip, history, "12_".char_list(), step)
  }

  expect wide_runs >= 20
}

test "a run that has more steps and cells than are sampled keeps its shape" {
  for y, line in pixels(trail(9999).drawn((21, 10), "1_")) {
    expect line == "c".repeat(y) + "R" + ".".repeat(19 - y)
  }
}

test "nothing is drawn on the wrong side of the head, at any width" {
  strip = trail(each(300, 9999))
  for columns in [2, 3, 20, 100, 258, 400] {
    for line in pixels(strip.drawn((columns, 40), "1_")) {
      expect line.char_list().chunks_by(char => char).map(run => run[0]) is ['c', 'R', '.']
        | ['R', '.']
        | ['c', 'R']
        | ['R']
    }
  }
}
