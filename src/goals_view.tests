import clock { FakeClock }
import ./bench_text
import ./student { Student, clear_line, down, end, escape, palindrome, palindrome_goals }

const sample = palindrome + palindrome_goals + "tapes ab 8\n"

test "g opens the goals from any panel, and Esc goes back to it" {
  var student = Student.new(sample)
  before = student.press("\t".repeat(each(0..4)))
  expect student.press("g").contains("$w b ~w -> accept")
  expect student.session.focused_name() == "goals"
  expect student.press(escape) == before
}

test "each key edits the selected goal or the tapes, and can be undone" {
  (keys, edited) = each(
    ("a_ -> halt\r", sample + "goal _ -> halt"),
    ("{down}e $w\r", sample.replace("a ~w -> accept", "a ~w -> accept $w")),
    ("{down}d", sample.replace("goal $w a ~w -> accept\n", "")),
    ("{end}dd", sample.replace("goal $w b ~w -> accept\ngoal $w -> reject\n", "")),
    ("{end}kkkk", "goal $w -> reject\n" + sample.replace("goal $w -> reject\n", "")),
    ("t\x7f3\r", sample.replace("tapes ab 8", "tapes ab 3")),
  )
  var student = Student.new(sample)
  student.press("g" + keys)
  expect student.app.report.bench == bench_text.parse(edited)
  student.press("uuu")
  expect student.app.report.bench == bench_text.parse(sample)
}

test "a bad goal or bad tapes keep the prompt open, with the reason" {
  (keys, reason) = each(
    ("aab -> accept\r", "Put spaces between parts."),
    ("t{clear_line}ab 16\r", "more than 100,000 tapes"),
    ("t{clear_line}\r", "Write SYMBOLS LENGTH"),
  )
  var student = Student.new(sample)
  expect student.press("g" + keys).contains(reason) and student.app.past.is_empty()
}

test "with no goals, there's nothing to edit, delete or move" {
  var student = Student.new(palindrome)
  before = student.press("g")
  expect student.press("edk\r") == before
}

test "without goals or tapes, nothing is tried, and the screen says which key supplies them" {
  (goal, tapes) = each(("", ""), ("goal $w -> halt", ""), ("", "tapes ab 2"))
  var student = Student.new(goal + tapes)
  student.press("g")
  screen = student.wait()
  expect screen.contains("a to add a goal") == goal.is_empty()
  expect screen.contains("t to set the tapes") == tapes.is_empty()
  expect not screen.contains("Tried") and not screen.contains("Trying")
}

test "the trial's counts are shown, and how many tapes each goal decides" {
  var student = Student.new(sample)
  student.session.resize(each((80, 24), (60, 10)))
  expect student.press("g").contains("Trying: 0 of 511 tapes")
  screen = student.wait()
  expect screen.contains("Tried 511 tapes: 496 pass, 15 fail, 0 undecided, 0 skipped")
  for row in ["$w ~w -> accept 31", "a ~w -> accept 15", "b ~w -> accept 15", "$w -> reject 450"] {
    expect screen.contains(row)
  }

  expect student.session.next_timeout() is none
}

// Each tape seems to take 10 ms on this clock.
const slow_step = 10

fn Student.tried(self) -> Size? { @app.trial?.tried }

test "tapes are only tried while the screen is showing" with Clock = FakeClock { step: slow_step } {
  var student = Student.new(sample)
  student.press("")
  student.wait()
  expect student.press("g").contains("Trying: 0 of")
  expect student.wait().contains("Trying: 3 of 511 tapes")
  student.press(escape)
  student.wait()
  expect student.session.next_timeout() is none
  expect student.press("g").contains("Trying: 3 of")
  expect student.wait().contains("Trying: 6 of")
}

test "only the machine, the limit, the goals and the tapes start the trial afresh" {
  (keys, tried) = each(
    ("{escape}d", 0),
    ("{escape}{down}s", 0),
    ("l0\r", 0),
    ("d", 0),
    ("{down}k", 0),
    ("t{clear_line}ba 8\r", 0),
    ("ke\rt\rl\r??", 511),
    ("{escape}\td", 511),
    ("{escape}\tac -> halt\r", 511),
  )
  var student = Student.new(sample)
  student.press("g")
  student.wait()
  student.press(keys)
  expect student.tried() == tried
  student.press("g")
  student.wait()
  student.press("u")
  expect student.tried() == tried
}
