// A bench as the text of its file, which has a line for each setting, rule, example and goal.
import ./bench { Bench }
import ./machine { Machine, Slot, State }
import ./notation { Mistake }
import ./outcome { StepLimit }

pub data BadLine { number: Int, message: Text }

// The kinds of line, in the order that a save writes them. Each is named after its first word.
pub type Kind = start | limit | rule | example | goal | tapes

// Returns none for a comment, an empty line or a mistake.
pub fn kind_of(line: Str) -> Kind? { Kind.from_name(try line.words().first()) }

pub fn lines(text: Str) -> List<Str> { text.trim_prefix("\u{feff}").lines() }

const indent = ascii_set(" \t")

// Only a whole line can be a comment, since `#` is also a symbol.
pub fn is_comment(line: Str) -> Bool { line.get(line.skip(0, indent)) is some('#') }

pub fn has_start_line(text: Str) -> Bool { lines(text).any(line => kind_of(line) == :start) }

// With no `start` line, the machine starts in the state of the first rule.
fn implied_start(machine: Machine) -> State {
  machine.rules.first()?.state else Bench.new().machine.start
}

pub fn needs_start_line(bench: Bench) -> Bool {
  bench.machine.start != implied_start(bench.machine)
}

// What follows the first word, in each of the bench's lines of this kind.
pub fn entries(bench: Bench, kind: Kind) -> List<Text> {
  match kind {
    :start => [bench.machine.start]
    :limit => ["{bench.step_limit}"]
    :rule => bench.machine.rules.map(rule => notation.rule_text(rule))
    :example => bench.examples.map(example => notation.example_text(example))
    :goal => bench.goals.map(goal => notation.goal_text(goal))
    :tapes => if bench.tapes is some(tapes) { [notation.tape_set_text(tapes)] } else { [] }
  }
}

fn opens_section(bench: Bench, kind: Kind) -> Bool {
  match kind {
    :rule | :example => true
    :goal => not bench.goals.is_empty() or bench.tapes is not none
    :start | :limit | :tapes => false
  }
}

pub fn write_line(edit file: Text, kind: Kind, entry: Str) { file.add("{kind.name} {entry}\n") }

// The standard layout, which has an empty line between sections. `write` adds the lines of one
// kind to the file, with anything that goes among them.
pub fn lay_out(bench: Bench, keeps_start: Bool, write: fn(edit Text, Kind, [Text])) -> Text {
  var file = "", section_start: Size = 0
  for kind in Kind.all {
    if opens_section(bench, kind) {
      // A comment may have brought its own empty line.
      if not file.bytes[section_start..].ends_with("\n\n") { file.add("\n") }
      section_start = file.size
    }

    is_left_out = kind is :start and not keeps_start and not needs_start_line(bench)
    write(edit file, kind, if is_left_out { [] } else { entries(bench, kind) })
  }

  file
}

pub fn format(bench: Bench, keeps_start: Bool = true) -> Text {
  lay_out(bench, keeps_start, (edit file, kind, present) => {
    for entry in present { write_line(edit file, kind, entry) }
  })
}

pub fn parse(text: Str) -> Bench {
  var draft = Draft { bench: Bench.new() }
  for index, line in lines(text) {
    draft.add_line(line) catch mistake {
      fail BadLine { number: index + 1, message: mistake.message }
    }
  }

  var bench = take draft.bench
  bench.machine.start = draft.start else implied_start(bench.machine)
  if draft.limit is some(limit) { bench.step_limit = limit }
  bench
}

type Draft { bench: Bench, start: State? = none, limit: StepLimit? = none }

// A line that would replace an earlier one is refused, because the next save would drop that one.
fn Draft.add_line(edit self, line: Str) {
  claim if is_comment(line) { succeeds and identical(self, old self) }

  if is_comment(line) { return }
  words = line.words().list()
  if words.is_empty() { return }
  rest = words[1..].join(" ")
  has_one_value = words.size == 2
  match kind_of(line) {
    some(:rule) => {
      rule = notation.parse_rule(rest)
      notation.check_empty(@bench.machine, Slot.of(rule))
      @bench.machine.set(rule)
    }
    some(:example) => @bench.examples.push(notation.parse_example(rest))
    some(:goal) => @bench.goals.push(notation.parse_goal(rest))
    some(:tapes) if @bench.tapes is none => @bench.tapes = notation.parse_tape_set(rest)
    some(:start) if has_one_value and @start is none => @start = notation.parse_working_state(rest)
    some(:limit) if has_one_value and @limit is none => @limit = notation.parse_step_limit(rest)
    some(kind) if has_one_value or kind is :tapes => fail Mistake {
      message: "There's already a {kind.name} line.",
    }
    else => fail Mistake {
      message: "Expected start STATE, limit STEPS, a rule, an example, a goal or tapes. "
        + "A comment begins with #.",
    }
  }
}
