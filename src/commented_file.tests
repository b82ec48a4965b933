// A student whose file has comments works at the bench, with an editor beside it.
import system { FakeDisk }
import ./bench { Bench }
import ./student { Student, balanced, clear_line, down, increment, read_file, write_file }

with Fs, Disk, FileInfo, FileControl = FakeDisk.new()

pub const exercise = """
  # Exercise 3: add one
  start right
  limit 10000

  rule right 0 -> 0 R right
  rule right 1 -> 1 R right
  rule right _ -> _ L carry
  \t#carry walks left
  rule carry 0 -> 1 S halt
  rule carry 1 -> 0 L carry

  example 0 -> halt 1
  # 繰り上がり → carry
  example 1011 -> halt 1100
  example 111 -> halt 1000
  #
  """

test "comments don't show, and opening the file leaves it as it was" {
  var sample = Student.new(increment), student = Student.new(exercise)
  screen = student.screen()
  expect screen == sample.screen() and read_file() == exercise
  expect screen.contains("2 of 3 pass") and screen.contains("carry _ needed by 1 example")
}

test "a rule can be switched off, and on again" {
  var student = Student.new(increment.replace("rule carry 0", "# rule carry 0"))
  expect student.screen().contains("0 of 3 pass")
  (_, some(rest)) =
    student.screen().cut_text("carry 0 needed by 2 examples") else panic("not listed")
  expect rest.contains("carry _ needed by 1 example")
  write_file(increment)
  expect student.press("r").contains("2 of 3 pass")
}

test "settings and rules in comments have no effect" {
  var student = Student.new("""
    # start b
    # limit 1
    #rule b 1 -> 1 S reject
    rule a 1 -> 1 R a
    # rule a 1 -> 0 S reject
    rule a _ -> _ S accept
    example 11 -> accept
    """)
  expect student.bench().machine.start == "a" and student.app().report.states == ["a"]
  expect student.bench().step_limit == 10_000
    and student.screen().contains("✓ pass 11 accept accept 3 ")
}

test "a file with nothing but comments opens as a new bench" {
  expect Student.new("# To do\n# example 1 -> halt\n").bench() == Bench.new()
}

test "# is a symbol inside a line, and at a prompt" {
  var student = Student.new("""
    rule s # -> # R s
    rule s _ -> # S halt
    example # -> halt ##
    goal #^n -> halt #^n #
    tapes # 3
    """)
  expect student.screen().contains("✓ pass # halt ## halt ## 2 ")
  expect student.press("\ta## -> halt #\r").contains("✗ fail ## halt # halt ### 3 ")
  student.press("g")
  expect student.wait().contains("Tried 4 tapes: 4 pass, 0 fail, 0 undecided, 0 skipped")
  student = Student.open()
  expect student.screen().contains("✗ fail ## halt # halt ### 3 ")
}

test "reloading a new comment changes nothing, and doesn't start the trial afresh" {
  var student = Student.new(balanced)
  student.press("g")
  expect student.wait().contains("Tried 511 tapes: 507 pass, 4 fail, 0 undecided, 0 skipped")
  before = student.press("\t{down}")
  selected = student.app().selected
  write_file(balanced + "# tapes ab 2\n")
  expect student.press("r") == before and student.app().selected == selected
  expect selected.counterexample == 1 and student.app().past.is_empty()
}

test "an edit changes just its own line of the file, and undo puts that back" {
  (keys, line, edited) = each(
    ("l{clear_line}50\r", "limit 10000", "limit 50"),
    ("{down}s", "start right", "start carry"),
    ("{down}d", "rule carry 0 -> 1 S halt\n", ""),
    ("{down}\r2\r", "1 S halt", "1 S halt2"),
    ("acarry _ -> 1 S halt\r", "0 L carry\n", "0 L carry\nrule carry _ -> 1 S halt\n"),
    ("\t{down}d", "example 1011 -> halt 1100\n", ""),
    ("\t{down}e{clear_line}# -> accept\r", "1011 -> halt 1100", "# -> accept"),
    ("ga$w -> halt\r", "halt 1000\n", "halt 1000\n\ngoal $w -> halt\n"),
  )
  var student = Student.new(exercise)
  student.press(keys)
  expect read_file() == exercise.replace(line, edited) + "\n"
  student.press("u")
  expect read_file() == exercise + "\n"
}

test "a goal takes its comment with it when it moves up" {
  (first, second) = ("# these\ngoal a^n b^n -> accept\n", "# no others\ngoal $w -> reject\n")
  goals = "goal a^n b^n -> accept\ngoal $w -> reject\n"
  var student = Student.new(balanced.replace(goals, first + second))
  student.press("g{down}k")
  expect read_file() == balanced.replace(goals, second + first)
}

test "a goal keeps its comment when it's moved and then edited" {
  var student = Student.new("""
    # Ada
    start s
    # the rest
    goal $w -> reject
    # balanced
    goal a^n b^m -> accept
    """)
  student.press("g{down}k")
  student.press("e{clear_line}a^n b^n -> accept\r")
  expect read_file()
    .ends_with("# balanced\ngoal a^n b^n -> accept\n# the rest\ngoal $w -> reject\n")
}

test "an example keeps its comment when it's edited after the one above was deleted" {
  examples = "# zero\nexample 0 -> halt\n# one\nexample 1 -> halt\n# two\nexample 10 -> halt\n"
  var student = Student.new("# Ada\nstart s\n" + examples)
  student.press("\td")
  student.press("e{clear_line}01 -> halt\r")
  expect read_file().ends_with("# zero\n# one\nexample 01 -> halt\n# two\nexample 10 -> halt\n")
  student.press("uu")
  expect read_file().ends_with(examples)
}

test "a rule takes its comment to another state or symbol" {
  rule = each("right 2 -> 2 R right", "other 0 -> 0 R right")
  file = increment.replace("rule right 0", "# skip zeros\nrule right 0")
  var student = Student.new(file)
  student.press("\r{clear_line}{rule}\r")
  expect read_file().contains("# skip zeros\nrule {rule}\n")
  student.press("u")
  expect read_file() == file
}

test "a comment that's tied to the line above keeps its empty line, and so its place" {
  var student = Student.new("start s\ngoal a -> accept\n# about a\n\ngoal b -> reject\n")
  student.press("l{clear_line}50\r")
  expect read_file().ends_with("goal a -> accept\n# about a\n\ngoal b -> reject\n")
  student = Student.open()
  student.press("g{down}k")
  expect read_file().ends_with("goal b -> reject\ngoal a -> accept\n# about a\n\n")
}

test "a comment on a new line stays where it was when adding that line is undone" {
  var student = Student.new("start s\ngoal a -> accept\ngoal b -> accept\n")
  student.press("gac -> accept\r")
  write_file(read_file().replace("goal c", "# about c\ngoal c"))
  student.press(each("", "r") + "uk")
  expect read_file().ends_with("goal b -> accept\ngoal a -> accept\n# about c\n")
}

test "a save and an undo keep the comments as an editor left them, with or without a reload" {
  heading = each("# Ada\n# Exercise 3\n", "# Exercise 4\n", "")
  var student = Student.new("# Exercise 3\n" + increment)
  student.press("l{clear_line}50\r")
  write_file(heading + increment.replace("10000", "50"))
  expect not student.press(each("", "r") + "l{clear_line}60\r").contains("Not saved")
  expect read_file() == heading + increment.replace("10000", "60")
  student.press("uu")
  expect read_file() == heading + increment
}

test "a rule that was switched off elsewhere isn't switched on by a save, but is by undo" {
  rule = "rule carry 0 -> 1 S halt\n"
  var student = Student.new(increment)
  write_file(increment.replace(rule, "# " + rule))
  expect student.press("l{clear_line}50\r").contains("Not saved: the file was changed elsewhere")
  expect read_file() == increment.replace(rule, "# " + rule)
  student.press("ruyu")
  expect read_file() == increment.replace(rule, "{rule}# {rule}")
}
