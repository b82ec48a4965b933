fn tape_of(text: Str) -> Tape { Tape.new(text.char_list()) }

test "the input begins under the head, with blanks all around it" {
  tape = tape_of("ab")
  expect [-1, 0, 1, 2].map(position => tape.at(position)) == "_ab_".char_list()
  expect tape.under_head == 'a'
}

test "the contents keep inner blanks, and drop outer ones" {
  expect tape_of("__a_b_").contents() == "a_b".char_list()
  expect tape_of(each("", "___")).contents().is_empty()
}

test "wandering over blank tape and back leaves no trace" (moves: List<Move>) {
  var tape = tape_of("a_b")
  for move in moves { tape.move(move) }
  for move in reverse moves { tape.move(opposite(move)) }
  expect tape == tape_of("a_b")
}

test "it acts like a map from positions to symbols" (steps: List<(Bool, Move)>) {
  var tape = tape_of(""), cells = Map<Int, Symbol>(), head = 0
  for (is_mark, move) in steps {
    symbol = if is_mark { 'x' } else { blank }
    tape.write(symbol)
    tape.move(move)
    cells[head] = symbol
    head += move.offset
  }

  expect tape.head == head
  for position, symbol in cells { expect tape.at(position) == symbol }
}
