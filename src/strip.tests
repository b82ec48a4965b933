import ./helpers { short_setup }

// The machine walks right, and leaves a trail of ones.
fn trail(steps: Size) -> Strip {
  var run = Run.new(short_setup("a_1Ra"))
  run.seek(steps)
  Strip.of(run, Span { first: 0, last: steps })
}

fn Strip.sketch(self, width: Size, height: Size) -> List<Text> {
  List.filled_by(height, y => Text.from_chars(List.filled_by(width, x => {
    if @pixel(x, y, width, height) is :symbol(symbol) { symbol } else { '@' }
  })))
}

test "a short run has a row for each step" {
  expect trail(2).sketch(3, 3) == ["@__", "1@_", "11@"]
  expect trail(1).sketch(4, 4) == ["@@__", "@@__", "11@@", "11@@"]
}

test "a long run is squeezed, and keeps its first tape, its last tape and the head" {
  expect trail(9999).sketch(4, 2) == ["@___", "111@"]
  expect trail(9999).sketch(20, 40).all(row => row.count("@") == 1)
}

test "the pointer follows the step" {
  (step, row) = each((0, 0), (5000, 5), (9999, 9))
  var frame = Frame.new((20, 10))
  trail(9999).draw(edit frame, step, ['1', '_'])
  expect frame.text().lines().find_where(line => line.starts_with("▸")) == row
}
