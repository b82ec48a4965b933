// How rules, examples and goals are written, both at a prompt and in a bench's file.
import unicode
import extra/tui
import ./example { Example, Expectation }
import ./goal { Goal, Letter, Part, Target, max_letters }
import ./machine { Machine, Rule, Slot, State, Stop, is_final }
import ./outcome { StepLimit, max_step_limit }
import ./tape { Move, Symbol, blank }
import ./tape_set { Length, TapeSet, max_length, max_tapes }

pub data Mistake { message: Text }

// Reads a rule such as "carry 1 -> 0 L carry".
pub fn parse_rule(text: Str) -> Rule {
  [state, reads, "->", writes, move, next] = text.words().list() else fail Mistake {
    message: "Write STATE READ -> WRITE MOVE NEXT, as in: carry 1 -> 0 L carry",
  }

  Rule {
    state: parse_working_state(state),
    reads: parse_symbol(reads),
    writes: parse_symbol(writes),
    move: parse_move(move),
    next: parse_state(next),
  }
}

pub fn rule_text(rule: Rule) -> Text { "{rule.state} {rule.reads} -> {action_text(rule)}" }

pub fn slot_text(slot: Slot) -> Text { "{slot.state} {slot.symbol}" }

// A rule may not take another's place, which would lose that one.
pub fn check_empty(machine: Machine, slot: Slot) {
  claim fails == (machine.find(slot) is not none)

  if machine.find(slot) is not none {
    fail Mistake { message: "There's already a rule for {slot_text(slot)}." }
  }
}

pub fn action_text(rule: Rule) -> Text { "{rule.writes} {rule.move.letter} {rule.next}" }

// Reads an example such as "1011 -> halt 1100".
pub fn parse_example(text: Str) -> Example {
  match text.words().list() {
    [input, "->", "endless"] => Example { input: parse_tape(input), expected: :endless }
    [input, "->", stop] => Example {
      input: parse_tape(input),
      expected: :stops(parse_stop(stop), none),
    }
    [input, "->", stop, output] if stop != "endless" => Example {
      input: parse_tape(input),
      expected: :stops(parse_stop(stop), parse_tape(output)),
    }
    else => fail Mistake { message: "Write TAPE -> RESULT, as in: 1011 -> halt 1100" }
  }
}

pub fn example_text(example: Example) -> Text {
  "{tape_text(example.input)} -> {expectation_text(example.expected)}"
}

pub fn expectation_text(expected: Expectation) -> Text {
  match expected {
    :stops(stop, none) => "{stop.name}"
    :stops(stop, some(output)) => "{stop.name} {tape_text(output)}"
    :endless => "endless"
  }
}

pub fn tape_text(symbols: [Symbol]) -> Text {
  if symbols.is_empty() { "{blank}" } else { Text.from_chars(symbols) }
}

// Reads a goal such as "$w 0 1^n -> halt $w 1 0^n".
pub fn parse_goal(text: Str) -> Goal {
  words = text.words().list()
  arrow = words.find("->")
    else fail Mistake { message: "Write PATTERN -> RESULT, as in: a^n b^n -> accept" }
  goal = Goal { pattern: parse_pattern(words[..arrow]), target: parse_target(words[arrow + 1..]) }
  check_letters(goal)
  goal
}

fn parse_pattern(words: [Str]) -> List<Part> {
  if words.is_empty() {
    fail Mistake { message: "A goal needs a pattern. The empty tape is _." }
  }

  if words is ["_"] { return [] }
  parts = words.map(word => parse_part(word))
  if words.any(word => word.starts_with("{blank}")) {
    fail Mistake { message: "A pattern has no blank, except that _ alone is the empty tape." }
  }

  parts
}

fn parse_target(words: [Str]) -> Target {
  match words {
    [] => fail Mistake { message: "A goal needs a result: accept, reject, halt or endless." }
    ["endless"] => :endless
    ["endless", ..] => fail Mistake { message: "An endless run has no final tape." }
    [stop] => :stops(parse_stop(stop), none)
    [stop, ..] => :stops(parse_stop(stop), words[1..].map(word => parse_part(word)))
  }
}

fn parse_part(word: Str) -> Part {
  match parse_tape(word) {
    [symbol] => :symbol(symbol)
    [symbol, '^', letter] => :repeated(symbol, parse_letter(letter))
    ['$', letter] => :word(parse_letter(letter))
    ['~', letter] => :backwards(parse_letter(letter))
    else => fail Mistake { message: "A part is like a, a^n, $w or ~w. Put spaces between parts." }
  }
}

fn parse_letter(char: Char) -> Letter {
  if char is not 'a'..='z' {
    fail Mistake { message: "A count or a word is named by a letter from a to z." }
  }

  char
}

fn check_letters(goal: Goal) {
  letters = Set.of(goal.pattern.filter_map(part => part.letter()))
  if letters.size > max_letters {
    fail Mistake { message: "A goal can have at most {max_letters} different letters." }
  }

  var parts = copy goal.pattern, is_count = Map<Letter, Bool>()
  if goal.target is :stops(_, some(output)) { parts.extend(output) }
  for part in parts {
    letter = part.letter() else continue
    if not letters.has(letter) {
      fail Mistake { message: "The result has the letter {letter}, but the pattern doesn't." }
    }

    if is_count.get_or_insert(letter, part is :repeated(_, _)) != (part is :repeated(_, _)) {
      fail Mistake { message: "The letter {letter} can't be both a count and a word." }
    }
  }
}

pub fn goal_text(goal: Goal) -> Text {
  target: Text = match goal.target {
    :stops(stop, none) => "{stop.name}"
    :stops(stop, some(output)) => "{stop.name} {parts_text(output)}"
    :endless => "endless"
  }

  "{parts_text(goal.pattern)} -> {target}"
}

fn parts_text(parts: [Part]) -> Text {
  if parts.is_empty() { "{blank}" } else { parts.map(part => part_text(part)).join(" ") }
}

fn part_text(part: Part) -> Text {
  match part {
    :symbol(symbol) => "{symbol}"
    :repeated(symbol, letter) => "{symbol}^{letter}"
    :word(letter) => "${letter}"
    :backwards(letter) => "~{letter}"
  }
}

// Reads the tapes to try, such as "ab 8".
pub fn parse_tape_set(text: Str) -> TapeSet {
  [word, digits] = text.words().list()
    else fail Mistake { message: "Write SYMBOLS LENGTH, as in: ab 8" }
  symbols = parse_tape(word)
  if symbols.has(blank) {
    fail Mistake { message: "The tapes to try can't have a blank." }
  }

  if Set.of(symbols).size < symbols.size { fail Mistake { message: "Give each symbol only once." } }

  tapes = TapeSet { symbols, length: parse_length(digits) }
  if tapes.count() is none {
    fail Mistake { message: "That's more than {max_tapes.with_commas()} tapes." }
  }

  tapes
}

fn parse_length(word: Str) -> Length {
  if word.to_int() is some(number) and Length.of(number) is some(length) { return length }
  fail Mistake { message: "The length is a number from 0 to {max_length}." }
}

pub fn tape_set_text(tapes: TapeSet) -> Text { "{Text.from_chars(tapes.symbols)} {tapes.length}" }

pub fn parse_step_limit(text: Str) -> StepLimit {
  if text.trim().replace(",", "").to_int() is some(number) and StepLimit.of(number) is some(limit) {
    return limit
  }

  fail Mistake { message: "The step limit is a number from 1 to {max_step_limit.with_commas()}." }
}

pub fn parse_working_state(word: Str) -> State {
  if is_final(word) {
    fail Mistake { message: "{word} is a final state, so it has no rules." }
  }

  parse_state(word)
}

fn parse_state(word: Str) -> State {
  // The character is named, since the student can't see it.
  if word.char_list().first_where(char => not is_visible(char)) is some(char) {
    code = Int(char).hex(4).upper_ascii()
    fail Mistake { message: "A state's name can only have visible characters, not U+{code}." }
  }

  word
}

fn parse_stop(word: Str) -> Stop {
  Stop.from_name(word)
    else fail Mistake { message: "A result begins with accept, reject, halt or endless." }
}

fn parse_move(word: Str) -> Move {
  Move.all.first_where(move => word.equals_no_case_ascii(move.letter))
    else fail Mistake { message: "A move is L (left), R (right) or S (stay)." }
}

fn parse_symbol(word: Str) -> Symbol {
  [symbol] = parse_tape(word) else fail Mistake { message: "A symbol is one character." }
  symbol
}

// Tapes are stacked on the screen, so their cells have to line up.
fn parse_tape(word: Str) -> List<Symbol> {
  symbols = word.char_list()
  if not symbols.all(symbol => is_visible(symbol) and tui.display_width("{symbol}") == 1) {
    fail Mistake { message: "A symbol has to be visible, and one column wide." }
  }

  symbols
}

fn is_visible(char: Char) -> Bool {
  not char.is_space() and not char.is_unsafe_to_print() and not unicode.is_default_ignorable(char)
}
