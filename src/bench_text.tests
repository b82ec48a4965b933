import random
import ./example { Example }
import ./helpers { random_setup }
import ./machine { Stop }
import ./plain_goal { random_goal }

const samples = embed "../samples/"

test "each sample is written back as it was" {
  for (_, bytes) in samples {
    expect format(parse(bytes.utf8_lossy())) == bytes.utf8_lossy()
  }
}

test "a bench reads back the same" (seed: u64, stop: Stop, step_limit: StepLimit) {
  setup = random_setup(seed)
  input = setup.input + ['#']
  examples: List<Example> = [Example { input, expected: :stops(stop, input) }]
  var bench = Bench { machine: setup.machine, examples, step_limit }
  bench.machine.start = each("a", "b", "start")
  expect parse(format(bench, keeps_start: each(true, false))) == bench
}

test "whatever a prompt accepts can be saved and read back" (name: Text, symbol: Char, tape: Text) {
  var bench = Bench.new()
  bench.machine.set(notation.parse_rule("{name} {symbol} -> {symbol} R {name}")) catch Mistake(_) {}
  bench.examples.push(notation.parse_example("{tape} -> halt {tape}")) catch Mistake(_) {}
  goal = "{symbol} {symbol}^n -> halt {symbol} {tape}"
  bench.goals.push(notation.parse_goal(goal)) catch Mistake(_) {}
  bench.tapes = notation.parse_tape_set("{symbol}{tape} 2") catch Mistake(_) { none }
  expect parse(format(bench)) == bench
}

test "the settings may be left out" {
  expect parse("") == Bench.new()
  bench = parse("\u{feff}rule b 1 -> 1 R a\r\n\r\n  rule\ta 1 -> 1 R b")
  expect bench.machine.start == "b" and bench.step_limit == 10_000 and bench.machine.rules.size == 2
}

test "a line that a save would drop is refused" {
  text =
    each("rule a 1 -> 1 R a\nrule a 1 -> 0 L a", "start a\nstart b", "limit 1\nlimit 2", "\nmilk")
  expect parse(text) fails BadLine { number: 2, .. }
}

test "goals read back in their order, with or without tapes" (seed: u64, has_tapes: Bool) {
  var rng = random.new(seed), bench = Bench.new()
  for _ in 0..rng.below(5) {
    bench.goals.push(notation.parse_goal(random_goal(edit rng, "a-^")))
  }

  if has_tapes { bench.tapes = notation.parse_tape_set("-> 3") }
  expect parse(format(bench)) == bench
}

test "a comment may be anywhere and hold anything, and the bench is the same" (text: Text) {
  for (_, bytes) in samples {
    sample = bytes.utf8_lossy()
    lines = sample.lines()
    for at in 0..=lines.size {
      for start in ["#", " \t# ", "#rule ", "# limit 1"] {
        comment = start + text.replace("\n", "")
        commented = [lines[..at].join("\n"), comment, lines[at..].join("\n")].join("\n")
        expect parse(commented) == parse(sample)
      }
    }
  }
}

test "a comment may follow a byte order mark, and end with CR LF" {
  expect parse("\u{feff}# Ada\r\nlimit 5\r\n#\r\n") == parse("limit 5")
}

test "# is still a symbol, and a state's name" {
  text = "start #\nlimit 10000\n\nrule # # -> # R #a\n\nexample # -> halt #\n"
  expect format(parse(text)) == text
}

test "a setting that's repeated is told from one that's badly written" {
  (line, start) = each(
    ("start b", "There's already a start line."),
    ("limit 2", "There's already a limit line."),
    ("tapes", "There's already a tapes line."),
    ("start b c", "Expected start"),
    ("limit", "Expected start"),
    ("milk 2", "Expected start"),
  )
  message = format(parse("start a\nlimit 1\ntapes a 1\n{line}")) catch bad { bad.message }
  expect message.starts_with(start)
}
