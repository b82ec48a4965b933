// Why `Tape.looks_like` misses no match, though it only compares what two tapes store.
part of tape

// A longer side would have a symbol at its far end, where the other has a blank. So sides that
// match with no end to their reach are equal, and have the same size.
proof fn matching_tapes_have_matching_sides(
  one: Tape,
  other: Tape,
  left_reach: Size?,
  right_reach: Size?,
) {
  claim if one.matches(other, left_reach, right_reach) {
    one.under_head == other.under_head
      and sides_match(one.left, other.left, left_reach)
      and sides_match(one.right, other.right, right_reach)
      and (left_reach is not none or one.left == other.left)
      and (right_reach is not none or one.right == other.right)
  }

  if not one.matches(other, left_reach, right_reach) { return }
  prove one.symbol(Cell { position: one.head }.position) == other.symbol(other.head)
}
