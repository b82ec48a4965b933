// Random goals, and what they expect by a plain search. It reads their text for itself.
import random

// `symbols` are those that its pattern may have.
pub fn random_goal(edit rng: random.Rng, symbols: Str) -> Text {
  chars = symbols.char_list()
  var pattern = List<Text>(), usable: List<Text> = ["_", "{chars[0]}"]
  for _ in 0..rng.below(5) {
    (symbol, word) = (chars[rng.below(chars.size)], ["v", "w"][rng.below(2)])
    part = ["{symbol}", "{symbol}^n", "${word}", "~{word}"][rng.below(4)]
    pattern.push(part)
    usable.extend([part, part.replace("$", "~")])
  }

  var result: Text = ["accept", "reject", "halt", "endless"][rng.below(4)]
  if result != "endless" {
    for _ in 0..rng.below(4) { result.add(" {usable[rng.below(usable.size)]}") }
  }

  if pattern.is_empty() { "_ -> {result}" } else { "{pattern.join(" ")} -> {result}" }
}

// Returns the example's line. It tries every value of every letter, and then chooses among the
// fits.
pub fn plain_example(goal: Str, tape: Str) -> Text? {
  (left, some(right)) = goal.cut_text(" -> ") else panic("{goal} isn't a goal")
  (pattern, result) = (left.replace("_", ""), right.words().list())
  parts = pattern.words().list()
  fits = assignments(parts, tape).filter(values => spelled(parts, values).join("") == tape)
  values = try fits.min_by(each => spelled(parts, each).map(piece => piece.size))
  line = "{or_blank(tape)} -> {result[0]}"
  if result.size == 1 { line } else { "{line} {or_blank(spelled(result[1..], values).join(""))}" }
}

fn or_blank(tape: Str) -> Str {
  if tape.is_empty() { "_" } else { tape }
}

fn backwards(word: Str) -> Text { Text.from_chars(word.char_list().reversed()) }

// A count is kept as a word of that size.
fn assignments(parts: [Str], tape: Str) -> List<Map<Text, Text>> {
  var words = Set<Text>(), found: List<Map<Text, Text>> = [Map()]
  for end in 0..=tape.size {
    for start in 0..=end {
      words.extend(["{tape[start..end]}", backwards(tape[start..end])])
    }
  }

  for letter in Set.of(parts.filter(part => part.size > 1).map(part => "{part.last_bytes(1)}")) {
    found = found.flat_map(values => words.keys().map(word => {
      var more = values
      more[letter] = word
      more
    }))
  }

  found
}

fn spelled(parts: [Str], values: Map<Text, Text>) -> List<Text> {
  parts.map(part => {
    if part.size == 1 { return "{part}" }
    value = values[part.last_bytes(1)]
    if part.size == 3 { return part[..1].repeat(value.size) }
    if part.starts_with("~") { backwards(value) } else { value }
  })
}

pub fn plain_tapes(symbols: Str, length: Int) -> List<Text> {
  var tapes: List<Text> = [""], longest: List<Text> = [""]
  for _ in 0..length {
    longest = longest.flat_map(tape => symbols.char_list().map(symbol => "{tape}{symbol}"))
    tapes.extend(longest)
  }

  tapes
}
