import ./notation
import ./plain_goal { plain_tapes }

fn listed(line: Str) -> List<Text> {
  tapes = notation.parse_tape_set(line)
  List.filled_by(
    tapes.count() else panic("too many"),
    number => Text.from_chars(tapes.tape(number)),
  )
}

test "tapes come shortest first, and then by the symbols as given" {
  expect listed("ba 2") == ["", "b", "a", "bb", "ba", "ab", "aa"]
  expect listed("ab 0") == [""]
}

test "the tapes are those of a plain list" {
  (symbols, length) = each(("1", 20), ("ab", 8), ("z▷a", 5), ("9876543210", 3))
  expect listed("{symbols} {length}") == plain_tapes(symbols, length)
}

fn count_of(symbols: Size, length: Length) -> Size? {
  TapeSet { symbols: List.filled(symbols, 'a'), length }.count()
}

test count_of {
  2, 15      => 65_535
  2, 16      => none
  99_999, 1  => 100_000
  100_000, 1 => none
  100_000, 0 => 1
  99_999, 20 => none
}
