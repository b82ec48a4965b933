// A tape that has no end in either direction, and the head on it.
part proofs/tape

pub type Symbol = Char

pub const blank: Symbol = '_'

pub table Move | offset: Int | letter: Str {
  left         | -1          | "L"
  right        | 1           | "R"
  stay         | 0           | "S"
}

pub table opposite(move: Move) -> Move {
  :left  => :right
  :right => :left
  :stay  => :stay
}

// A cell of the endless tape, for claims. `every position: Int` would only cover 64 bits.
pub spec data Cell { position: Int }

// `left` and `right` hold the symbols on each side of the head, with the nearest last.
pub type Tape {
  left: List<Symbol>,
  pub readonly under_head: Symbol,
  right: List<Symbol>,
  pub readonly head: Int,
}
  // Blanks at the far ends aren't stored, so tapes that look the same are `==`.
  claim @left.first() != some(blank) and @right.first() != some(blank)

spec fn at_distance(side: [Symbol], distance: Int) -> Symbol {
  if 1 <= distance <= side.size { side[side.size - distance] } else { blank }
}

pub spec fn Tape.symbol(self, position: Int) -> Symbol {
  if position < @head { return at_distance(@left, @head - position) }
  if position > @head { return at_distance(@right, position - @head) }
  @under_head
}

// The input begins at position 0, under the head.
pub fn Tape.new(input: [Symbol]) -> Tape {
  claim result.head == 0
  claim every cell: Cell {
    result.symbol(cell.position)
      == if 0 <= cell.position < input.size { input[cell.position] } else { blank }
  }

  var tape = Tape { left: [], under_head: blank, right: [], head: input.size }
  for position in reverse 0..input.size {
    invariant tape.head == position
    invariant every cell: Cell {
      tape.symbol(cell.position)
        == if position <= cell.position < input.size { input[cell.position] } else { blank }
    }

    tape.move(:left)
    tape.write(input[position])
  }

  tape
}

pub fn Tape.at(self, position: Int) -> Symbol {
  claim result == @symbol(position)

  if position < @head { return @left.get(@left.size - (@head - position)) else blank }
  if position > @head {
    return @right.get(@right.size - (position - @head)) else blank
  }

  @under_head
}

pub fn Tape.write(edit self, symbol: Symbol) {
  claim @head == old @head
  claim every cell: Cell {
    @symbol(cell.position)
      == if cell.position == @head { symbol } else { (old self).symbol(cell.position) }
  }

  @under_head = symbol
}

pub fn Tape.move(edit self, move: Move) {
  claim @head == old @head + move.offset
  claim every cell: Cell { @symbol(cell.position) == (old self).symbol(cell.position) }

  match move {
    :left => @under_head = slide(edit @right, @under_head, edit @left)
    :right => @under_head = slide(edit @left, @under_head, edit @right)
    :stay => {}
  }

  @head += move.offset
}

// Leaves a symbol behind the head, and returns the next one from ahead of it.
fn slide(edit behind: List<Symbol>, leaving: Symbol, edit ahead: List<Symbol>) -> Symbol {
  if leaving != blank or not behind.is_empty() { behind.push(leaving) }
  ahead.pop() else blank
}

// The positions from `first` to `last`, including both.
pub data Span { first: Int, last: Int }

pub fn Span.size(self) -> Size { @last - @first + 1 }

pub fn Span.including(self, position: Int) -> Span {
  Span { first: min(@first, position), last: max(@last, position) }
}

// The least span that holds the head and everything that's written.
pub fn Tape.extent(self) -> Span {
  claim result.first <= @head <= result.last
  claim every cell: Cell {
    result.first <= cell.position <= result.last or @symbol(cell.position) == blank
  }

  Span { first: @head - @left.size, last: @head + @right.size }
}

// Whether the tape has these symbols from `start` on, and is blank everywhere else.
pub spec fn Tape.holds(self, symbols: [Symbol], start: Int) -> Bool {
  every cell: Cell {
    @symbol(cell.position)
      == if 0 <= cell.position - start < symbols.size {
        symbols[cell.position - start]
      } else {
        blank
      }
  }
}

// What's written on the tape, without the blanks around it.
pub fn Tape.contents(self) -> List<Symbol> {
  claim any start: Int { @holds(result, start) }
  claim result.first() != some(blank) and result.last() != some(blank)

  extent = @extent()
  var start = extent.first, end = extent.last + 1
  while start < end and @at(start) == blank {
    invariant every cell: Cell { cell.position >= start or @symbol(cell.position) == blank }

    start += 1
  }

  while start < end and @at(end - 1) == blank { end -= 1 }

  symbols = List.filled_by(end - start, index => @at(start + index))
  prove @holds(symbols, start)
  symbols
}

// Whether two tapes look the same from their heads, for so many cells on each side. A reach of none
// has no end.
pub fn Tape.looks_like(self, other: Tape, left_reach: Size?, right_reach: Size?) -> Bool {
  claim result == @matches(other, left_reach, right_reach)

  proof matching_tapes_have_matching_sides(self, other, left_reach, right_reach)
  if @under_head != other.under_head { return false }

  // Sizes settle nearly every comparison, unless the head keeps coming back to the same cell.
  if left_reach is none and @left.size != other.left.size { return false }
  if right_reach is none and @right.size != other.right.size { return false }
  sides_agree(@left, other.left, left_reach) and sides_agree(@right, other.right, right_reach)
}

pub spec fn Tape.matches(self, other: Tape, left_reach: Size?, right_reach: Size?) -> Bool {
  every cell: Cell {
    if is_within(@head - cell.position, left_reach)
        and is_within(cell.position - @head, right_reach) {
      other.symbol(cell.position + other.head - @head) == @symbol(cell.position)
    }
  }
}

pub spec fn is_within(distance: Int, reach: Size?) -> Bool {
  if reach is some(limit) { distance <= limit } else { true }
}

spec fn sides_match(one: [Symbol], other: [Symbol], reach: Size?) -> Bool {
  every distance in 1..=max(one.size, other.size) {
    if is_within(distance, reach) { at_distance(one, distance) == at_distance(other, distance) }
  }
}

fn sides_agree(one: [Symbol], other: [Symbol], reach: Size?) -> Bool {
  claim if result { sides_match(one, other, reach) }
  claim if reach is not none and sides_match(one, other, reach) { result }

  limit = reach else return one == other
  for distance in 1..limit + 1 {
    if (one.get(one.size - distance) else blank) != (other.get(other.size - distance) else blank) {
      return false
    }
  }

  true
}
