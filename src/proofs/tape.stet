// Why `Tape.looks_like` misses no match, though it only compares what two tapes store.
part of tape

proof fn matching_tapes_have_matching_sides(
  one: Tape,
  other: Tape,
  left_reach: Size?,
  right_reach: Size?,
) {
  claim if one.matches(other, left_reach, right_reach) {
    one.under_head == other.under_head
      and sides_match(one.left, other.left, left_reach)
      and sides_match(one.right, other.right, right_reach)
      and (left_reach is not none or one.left == other.left)
      and (right_reach is not none or one.right == other.right)
  }

  if not one.matches(other, left_reach, right_reach) { return }
  prove one.symbol(Cell { position: one.head }.position) == other.symbol(other.head)
  prove every distance in 1..=max(one.left.size, other.left.size) {
    if is_within(distance, left_reach) {
      at_distance(one.left, distance) == at_distance(other.left, distance)
    }
  } by {
    match_at(one, other, left_reach, right_reach, Cell { position: one.head - distance })
  }

  prove every distance in 1..=max(one.right.size, other.right.size) {
    if is_within(distance, right_reach) {
      at_distance(one.right, distance) == at_distance(other.right, distance)
    }
  } by {
    match_at(one, other, left_reach, right_reach, Cell { position: one.head + distance })
  }

  if left_reach is none { matching_sides_are_equal(one.left, other.left) }
  if right_reach is none { matching_sides_are_equal(one.right, other.right) }
}

proof fn match_at(one: Tape, other: Tape, left_reach: Size?, right_reach: Size?, cell: Cell) {
  require one.matches(other, left_reach, right_reach)

  claim if is_within(one.head - cell.position, left_reach)
      and is_within(cell.position - one.head, right_reach) {
    other.symbol(cell.position + other.head - one.head) == one.symbol(cell.position)
  }
}

// A longer side would have a symbol at its far end, where the other has a blank.
proof fn matching_sides_are_equal(one: [Symbol], other: [Symbol]) {
  require one.first() != some(blank) and other.first() != some(blank)
  require sides_match(one, other, none)

  claim one == other

  prove at_distance(one, one.size) == at_distance(other, one.size)
  prove at_distance(one, other.size) == at_distance(other, other.size)
  prove one.size == other.size
  prove every index in 0..one.size { one[index] == other[index] } by {
    prove at_distance(one, one.size - index) == at_distance(other, one.size - index)
  }
}
