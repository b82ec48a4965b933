import ./bench_text
import ./student { Student, clear_line, down, end, escape, palindrome, palindrome_goals }

const sample = palindrome + palindrome_goals + "tapes ab 8\n"

test "g opens the goals from any panel, and Esc goes back to it" {
  var student = Student.new(sample)
  before = student.press("\t".repeat(each(0..4)))
  expect student.press("g").contains("$w b ~w -> accept")
  expect student.session.focused_name() == "goals"
  expect student.press(escape) == before
}

test "each key edits the selected goal or the tapes, and can be undone" {
  (keys, edited) = each(
    ("a_ -> halt\r", sample + "goal _ -> halt"),
    ("{down}e $w\r", sample.replace("a ~w -> accept", "a ~w -> accept $w")),
    ("{down}d", sample.replace("goal $w a ~w -> accept\n", "")),
    ("{end}dd", sample.replace("goal $w b ~w -> accept\ngoal $w -> reject\n", "")),
    ("{end}kkkk", "goal $w -> reject\n" + sample.replace("goal $w -> reject\n", "")),
    ("t\x7f3\r", sample.replace("tapes ab 8", "tapes ab 3")),
  )
  var student = Student.new(sample)
  student.press("g" + keys)
  expect student.app.report.bench == bench_text.parse(edited)
  student.press("uuu")
  expect student.app.report.bench == bench_text.parse(sample)
}

test "a bad goal or bad tapes keep the prompt open, with the reason" {
  (keys, reason) = each(
    ("aab -> accept\r", "Put spaces between parts."),
    ("t{clear_line}ab 16\r", "more than 100,000 tapes"),
    ("t{clear_line}\r", "Write SYMBOLS LENGTH"),
  )
  var student = Student.new(sample)
  expect student.press("g" + keys).contains(reason) and student.app.past.is_empty()
}

test "with no goals, there's nothing to edit, delete or move" {
  var student = Student.new(palindrome)
  before = student.press("g")
  expect student.press("edk\r") == before
}
