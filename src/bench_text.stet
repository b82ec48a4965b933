// A bench as the text of its file, which has a line for each setting, rule, example and goal.
import ./bench { Bench }
import ./machine { Machine, State }
import ./notation { Mistake }
import ./outcome { StepLimit }

pub data BadLine { number: Int, message: Text }

pub fn lines(text: Str) -> List<Str> { text.trim_prefix("\u{feff}").lines() }

const indent = ascii_set(" \t")

// Only a whole line can be a comment, since `#` is also a symbol.
pub fn is_comment(line: Str) -> Bool { line.get(line.skip(0, indent)) is some('#') }

pub fn has_start_line(text: Str) -> Bool {
  lines(text).any(line => line.words().first() == "start")
}

// With no `start` line, the machine starts in the state of the first rule.
fn implied_start(machine: Machine) -> State {
  machine.rules.first()?.state else Bench.new().machine.start
}

pub fn needs_start_line(bench: Bench) -> Bool {
  bench.machine.start != implied_start(bench.machine)
}

pub fn format(bench: Bench, keeps_start: Bool = true) -> Text {
  var text = ""
  if keeps_start or needs_start_line(bench) { text.add("start {bench.machine.start}\n") }
  text.add("limit {bench.step_limit}\n\n")
  for rule in bench.machine.rules { text.add("rule {notation.rule_text(rule)}\n") }
  text.add("\n")
  for example in bench.examples { text.add("example {notation.example_text(example)}\n") }
  if not bench.goals.is_empty() or bench.tapes is not none { text.add("\n") }
  for goal in bench.goals { text.add("goal {notation.goal_text(goal)}\n") }
  if bench.tapes is some(tapes) { text.add("tapes {notation.tape_set_text(tapes)}\n") }
  text
}

pub fn parse(text: Str) -> Bench {
  var draft = Draft { bench: Bench.new() }
  for index, line in lines(text) {
    draft.add_line(line) catch mistake {
      fail BadLine { number: index + 1, message: mistake.message }
    }
  }

  var bench = take draft.bench
  bench.machine.start = draft.start else implied_start(bench.machine)
  if draft.limit is some(limit) { bench.step_limit = limit }
  bench
}

type Draft { bench: Bench, start: State? = none, limit: StepLimit? = none }

// A line that would replace an earlier one is refused, because the next save would drop that one.
fn Draft.add_line(edit self, line: Str) {
  claim if is_comment(line) { succeeds and identical(self, old self) }

  if is_comment(line) { return }
  words = line.words().list()
  if words.is_empty() { return }
  rest = words[1..].join(" ")
  match words {
    ["rule", ..] => {
      rule = notation.parse_rule(rest)
      if @bench.machine.find(rule.state, rule.reads) is not none {
        fail Mistake { message: "There's already a rule for {rule.state} {rule.reads}." }
      }

      @bench.machine.set(rule)
    }
    ["example", ..] => @bench.examples.push(notation.parse_example(rest))
    ["goal", ..] => @bench.goals.push(notation.parse_goal(rest))
    ["tapes", ..] if @bench.tapes is none => @bench.tapes = notation.parse_tape_set(rest)
    ["start", state] if @start is none => @start = notation.parse_working_state(state)
    ["limit", steps] if @limit is none => @limit = notation.parse_step_limit(steps)
    ["start" | "limit", _] | ["tapes", ..] => fail Mistake {
      message: "There's already a {words[0]} line.",
    }
    else => fail Mistake {
      message: "Expected start STATE, limit STEPS, a rule, an example, a goal or tapes. "
        + "A comment begins with #.",
    }
  }
}
