// The question that's asked before a reload is undone.
import system { FakeDisk }
import extra/tui { MouseEvent }
import ./bench_text
import ./small_window { every_warning, raise_every_warning }
import ./student {
  Student, clear_line, down, escape, increment, palindrome, paste, read_file, squeezed, write_file,
}

with Fs, Disk, FileInfo, FileControl = FakeDisk.new()

const extended = increment + "rule carry _ -> 1 S halt\nexample 11 -> halt 100\n"
const question = "The version loaded from the file will be lost. y goes ahead"

fn Student.after_reload(size: (Int, Int), keys: Str) -> Student {
  var student = Student.new(increment, size)
  student.press(keys)
  write_file(extended)
  student.press("r")
  student
}

fn Student.holds(self, file: Str) -> Bool {
  @bench() == bench_text.parse(file) and bench_text.parse(read_file()) == bench_text.parse(file)
}

test "undoing a reload asks first, and undoing an edit doesn't" {
  keys = each("\t", "g")
  var student = Student.after_reload(each((80, 24), (60, 10)), keys)
  student.press("l{clear_line}50\r")
  for is_asked in [false, true, false, true] {
    screen = squeezed(student.press("u"))
    expect screen.contains(question) == is_asked and student.holds(extended)
    expect screen.contains(if keys == "g" { "Goals" } else { "4 of 4 pass (step limit 10,000)" })
  }

  screen = squeezed(student.press("y"))
  expect not screen.contains(question) and student.holds(increment)
  expect keys == "g" or screen.contains("2 of 3 pass")
}

test "the question stays until a key answers it, and any key but y does nothing else" {
  var student = Student.after_reload((80, 24), each("", "\t", "\t\r", "g"))
  before = student.screen()
  student.press("u")
  expect squeezed(student.wait(1h)).contains(question)
  write_file(increment)
  key = each("u", "q", "r", "d", "l", "?", "Y", "\r", "\t", escape, down, paste("y"))
  expect student.press(key) == before and not student.session.has_quit()
}

test "60 by 10 shows the whole question, the selected row and something of every warning" {
  var student = Student.new(palindrome, (60, 10))
  raise_every_warning(edit student)
  screen = squeezed(student.press("\tuu"))
  expect screen.contains(question + ", and any other key cancels.")
  expect screen.contains("✓ pass 0 halt 1") and every_warning.all(start => screen.contains(start))
}

test "a reload of new comments or a new layout is nothing to undo" {
  var student = Student.new(increment)
  student.press("l{clear_line}50\r")
  write_file("# Ada\n" + increment.replace("10000", "  50").replace("\n\n", "\n"))
  expect not squeezed(student.press("ru")).contains(question) and student.holds(increment)
}

test "a click doesn't answer the question" {
  mended = increment + "rule carry _ -> 1 S halt\n"
  var student = Student.new(increment)
  write_file(mended)
  row = student.press("ru").lines().find_where(line => line.contains("✓ pass 1011"))
    else panic("the example isn't listed")
  student.session.send_event(:mouse(MouseEvent {
    act: :press(:left),
    column: 5,
    row,
    mods: :plain,
  }))

  expect squeezed(student.screen()).contains(question) and read_file() == mended
  expect student.highlighted().contains("1011")
  expect student.press("y").contains("2 of 3 pass") and read_file() == increment
}

test "a reload that only reorders the rules is asked about, and undone" {
  (first, second) = ("rule right 0 -> 0 R right\n", "rule right 1 -> 1 R right\n")
  var student = Student.new(increment)
  write_file(increment.replace(first + second, second + first))
  expect student.press("r").contains("2 of 3 pass")
  expect squeezed(student.press("u")).contains(question)
  student.press("y")
  expect read_file() == increment
}
