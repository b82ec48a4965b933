import clock { FakeClock }
import system { FakeDisk }
import ./bench_text
import ./student {
  Student, backspace, balanced, clear_line, down, end, escape, fates, left, palindrome,
  palindrome_goals, read_file, write_file,
}

with Fs, Disk, FileInfo, FileControl = FakeDisk.new()

const sample = palindrome + palindrome_goals + "tapes ab 8\n"

test "g opens the goals from any panel, and Esc goes back to it" {
  var student = Student.new(sample)
  before = student.press("\t".repeat(each(0..4)))
  expect student.press("g").contains("$w b ~w -> accept")
  expect student.session.focused_name() == "goals"
  expect student.press(escape) == before
}

test "each key edits the selected goal or the tapes, and can be undone" {
  (keys, edited) = each(
    ("a_ -> halt\r", sample + "goal _ -> halt"),
    ("{down}e $w\r", sample.replace("a ~w -> accept", "a ~w -> accept $w")),
    ("{down}d", sample.replace("goal $w a ~w -> accept\n", "")),
    ("{end}dd", sample.replace("goal $w b ~w -> accept\ngoal $w -> reject\n", "")),
    ("{end}kkkk", "goal $w -> reject\n" + sample.replace("goal $w -> reject\n", "")),
    ("t{backspace}3\r", sample.replace("tapes ab 8", "tapes ab 3")),
  )
  var student = Student.new(sample)
  student.press("g" + keys)
  expect student.bench() == bench_text.parse(edited)
  student.press("uuu")
  expect student.bench() == bench_text.parse(sample)
}

test "a bad goal or bad tapes keep the prompt open, with the reason" {
  (keys, reason) = each(
    ("aab -> accept\r", "Put spaces between parts."),
    ("t{clear_line}ab 16\r", "more than 100,000 tapes"),
    ("t{clear_line}\r", "Write SYMBOLS LENGTH"),
  )
  var student = Student.new(sample)
  expect student.press("g" + keys).contains(reason) and student.app().past.is_empty()
}

test "with no goals, there's nothing to edit, delete or move" {
  var student = Student.new(palindrome)
  before = student.press("g")
  expect student.press("edk\r") == before
}

test "without goals or tapes, nothing is tried, and the screen says which key supplies them" {
  (goal, tapes) = each(("", ""), ("goal $w -> halt", ""), ("", "tapes ab 2"))
  var student = Student.new(goal + tapes)
  student.press("g")
  screen = student.wait()
  expect screen.contains("a to add a goal") == goal.is_empty()
  expect screen.contains("t to set the tapes") == tapes.is_empty()
  expect not screen.contains("Tried") and not screen.contains("Trying")
}

test "the trial's counts are shown, and how many tapes each goal decides" {
  var student = Student.new(sample)
  student.session.resize(each((80, 24), (60, 10)))
  expect student.press("g").contains("Trying: 0 of 511 tapes")
  screen = student.wait()
  expect screen.contains("Tried 511 tapes: 496 pass, 15 fail, 0 undecided, 0 skipped")
  for row in ["$w ~w -> accept 31", "a ~w -> accept 15", "b ~w -> accept 15", "$w -> reject 450"] {
    expect screen.contains(row)
  }

  expect student.session.next_timeout() is none
}

// Each tape seems to take 10 ms on this clock.
const slow_step = 10

fn Student.tried(self) -> Size? { @app().trial?.tried }

test "tapes are only tried while the screen is showing" with Clock = FakeClock { step: slow_step } {
  var student = Student.new(sample)
  _ = student.frame()
  student.wait()
  expect student.press("g").contains("Trying: 0 of")
  expect student.wait().contains("Trying: 3 of 511 tapes")
  student.press(escape)
  student.wait()
  expect student.session.next_timeout() is none
  expect student.press("g").contains("Trying: 3 of")
  expect student.wait().contains("Trying: 6 of")
}

test "only the machine, the limit, the goals and the tapes start the trial afresh" {
  (keys, tried) = each(
    ("{escape}d", 0),
    ("{escape}{down}s", 0),
    ("l0\r", 0),
    ("d", 0),
    ("{down}k", 0),
    ("t{clear_line}ba 8\r", 0),
    ("ke\rt\rl\r??", 511),
    ("{escape}\td", 511),
    ("{escape}\tac -> halt\r", 511),
  )
  var student = Student.new(sample)
  student.press("g")
  student.wait()
  student.press(keys)
  expect student.tried() == tried
  student.press("g")
  student.wait()
  student.press("u")
  expect student.tried() == tried
}

fn listed_rows(screen: Str) -> List<Text> {
  rows = screen.lines().filter(line => line.starts_with("│ ✗") or line.starts_with("│ ?"))
  rows.map(row => row.replace("│", "").words().list().join(" "))
}

// The trial has had a turn, and Counterexamples has the focus.
fn at_counterexamples(file: Str) -> Student {
  var student = Student.new(file)
  student.press("g\t")
  student.wait()
  student
}

test "the shortest counterexamples are listed first, with the examples' columns" {
  var student = at_counterexamples(sample)
  screen = student.screen()
  expect screen.contains("Verdict Tape Expected Got Steps")
  for index, (tape, steps) in [("b", 3), ("aba", 15), ("bbb", 15), ("aabaa", 31)] {
    expect listed_rows(screen)[index].starts_with("✗ fail {tape} accept endless: marches {steps}")
  }
}

test "a counterexample is opened as an example, and the machine is mended from there" {
  var student = at_counterexamples(sample)
  expect student.press("\r").contains("Step 3 of 3")
  expect student.bench() == bench_text.parse(sample + "example b -> accept")

  student.press("e{clear_line}want_b _ -> _ S accept\r")
  student.wait()
  expect student.press(escape).contains("Trying: 0 of 511")
  expect student.session.focused_name() == "counterexamples"
  mended = student.wait()
  expect mended.contains("Tried 511 tapes: 511 pass, 0 fail, 0 undecided, 0 skipped")
  expect listed_rows(mended).is_empty()

  overview = student.press(escape)
  expect overview.contains("6 of 6 pass") and overview.contains("want_b a -> a S reject")

  student.press("gu")
  expect student.session.focused_name() == "goals" and student.wait().contains("15 fail")
  expect student.press("\t{down}\r").contains("✗ fail: aba -> accept")
  expect student.bench().examples.size == 6 and student.app().replay?.example == 4
}

test "undoing an opened counterexample comes back to the list as it was" {
  var student = at_counterexamples(sample)
  before = student.press(down + down)
  expect student.press("\r").contains("✗ fail: bbb")
  expect student.press("u") == before and student.highlighted().contains("bbb")
}

test "the empty tape is the same example as _, and another result is another example" {
  (written, count) = each(("_ -> halt _", 1), ("_ -> halt", 2))
  var student = at_counterexamples("example {written}\ngoal $w -> halt $w\ntapes a 0")
  student.press("\r")
  expect student.bench().examples.size == count
}

test "the first goal that fits decides, so moving one up changes the trial" {
  var student = Student.new(sample.replace("_ R want_b", "_ S accept"))
  student.press("g{end}k")
  screen = student.wait()
  expect screen.lines()[3..7].join("").replace("│", "").words().list().join(" ")
    == "$w ~w -> accept 31 $w a ~w -> accept 15 $w -> reject 465 $w b ~w -> accept 0"
  expect screen.contains(" 15 fail")
    and listed_rows(screen)[0].starts_with("✗ fail b reject accept")

  var later = at_counterexamples(bench_text.format(student.bench()))
  expect later.screen().lines()[..22] == screen.lines()[..22]
}

test "failures are listed before undecided tapes" {
  file = sample.replace("limit 10000", "limit 5").replace("tapes ab 8", "tapes ba 2")
  var student = at_counterexamples(file)
  screen = student.screen()
  expect screen.contains("Tried 7 tapes: 4 pass, 1 fail, 2 undecided, 0 skipped")
  expect listed_rows(screen) == [
    "✗ fail b accept endless: marches 3",
    "? undecided bb accept step limit reached 5",
    "? undecided aa accept step limit reached 5",
  ]
}

test "rows appear as they're found, and the selection stays on its tape"
    with Clock = FakeClock { step: slow_step } {
  goals = "rule return c -> 0 R return\ngoal $w -> endless\ntapes c0 15"
  var student = at_counterexamples(fates.replace("limit 10000", "limit 100") + goals)
  student.wait()
  expect listed_rows(student.press(end)).size == 6
  for _ in 0..80 {
    expect student.wait().contains("Trying: ")
    expect student.highlighted().words().list()[..3] == ["?", "undecided", "c0"]
  }

  expect student.app().selected.counterexample == 102
}

test "after a slow tape, a key is answered before the next tape is begun"
    with Clock = FakeClock { step: 1000 } {
  var student = at_counterexamples(sample)
  Clock.step = 0
  student.session.advance(1s)
  expect student.press("\t").contains("Trying: 1 of") and student.session.focused_name() == "goals"
  Clock.step = 1000
  expect student.wait().contains("Trying: 2 of")
}

test "the balanced sample passes its examples, and its goals find its bug" {
  var student = Student.new(balanced)
  expect student.screen().contains("4 of 4 pass")
  student.press("g")
  expect student.wait().contains("Tried 511 tapes: 507 pass, 4 fail")
  student.press("\t\r{left}e{clear_line}want_b _ -> _ S reject\r{escape}")
  expect student.wait().contains("Tried 511 tapes: 511 pass")
}

const with_goals = "rule s a -> a S accept\nexample a -> accept\ngoal $w -> accept $w\ntapes ab 2\n"

fn at_goals() -> Student {
  var student = Student.new(with_goals)
  student.press("\t\r{escape}g")
  expect student.wait().contains("Tried 7 tapes: 3 pass, 4 fail")
  student
}

test "a reload or its undo starts the trial afresh only if it changes what's tried" {
  (file, is_afresh, counts) = each(
    (with_goals + "rule s b -> b S accept", true, "7 tapes: 6 pass"),
    (with_goals + "limit 5", true, "7 tapes: 3 pass"),
    ("goal a -> halt\n" + with_goals, true, "7 tapes: 2 pass"),
    (with_goals.replace("ab 2", "ab 1"), true, "3 tapes: 1 pass"),
    (with_goals + "example c -> halt", false, "7 tapes: 3 pass"),
    (with_goals + "\n", false, "7 tapes: 3 pass"),
  )
  var student = at_goals()
  write_file(file)
  for (key, shown) in [("r", counts), ("uy", "7 tapes: 3 pass")] {
    student.press(key)
    screen = student.screen()
    expect screen.contains("Trying: 0 of") == is_afresh and screen.contains("✗") != is_afresh
    expect student.wait().contains(shown)
  }
}

test "each edit on the goals' screen is saved, even after the empty tape has become an example" {
  run_as_written()
  var student = at_goals()
  for keys in ["\t\r{escape}", "t{backspace}3\r", "\ta_ -> halt\r", "k", "e _\r", "d", "u"] {
    before = student.bench()
    student.press(keys)
    student.wait()
    saved = bench_text.parse(read_file())
    expect saved != before and saved == student.bench()
  }
}

test "the trial keeps going behind the help or a prompt" {
  (key, title) = each(("?", "╭ Keys"), ("l", "╭ Step limit"))
  var student = Student.new(balanced, (80, 40))
  student.press("g" + key)
  screen = student.wait()
  expect screen.lines()[0] == "Tried 511 tapes: 507 pass, 4 fail, 0 undecided, 0 skipped"
  expect screen.contains(title)
}
