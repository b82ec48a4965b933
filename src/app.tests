import system { FakeDisk }
import ./bench_text
import ./student { Student, clear_line, down, escape, increment, right }

with Fs, Disk, FileInfo, FileControl = FakeDisk.new()

test "a machine and its examples can be written from nothing" {
  var student = Student.new("")
  expect student.press("\ta11 -> halt 00\r").contains("✗ fail 11 halt 00 stuck at start 1")
  expect student.press("\t\r0 R start\r").contains("stuck at start _")
  screen = student.press("\r_ S halt\r")
  expect screen.contains("1 of 1 pass")

  // The machine writes a 0, and has no rule for reading one.
  expect screen.contains("Missing rules: 1") and student.highlighted() == "start 0"
}

test "a mistake keeps the line open, and Esc gives up on it" {
  var student = Student.new(increment)
  screen = student.press("ax 1 -> 1 U x\r")
  expect screen.contains("x 1 -> 1 U x") and screen.contains("A move is L")
  student.press(escape)
  expect student.app().prompt is none and student.app().past.is_empty()
}

test "an edit can move a rule to an empty place, but not onto another rule" {
  var student = Student.new(increment)
  expect student.press("\r{clear_line}carry 1 -> 1 S halt\r").contains("already a rule for carry 1")
  screen = student.press("{clear_line}carry _ -> 1 S halt\r")
  expect screen.contains("▸ right missing") and student.highlighted() == "1 S halt"
}

test "the cursor survives the loss of its row and its column" {
  var student = Student.new("")
  student.press("aother x -> x R halt\rd")
  expect student.app().cursor() == Slot { state: "start", symbol: '_' }
}

test "an unused rule can be deleted from its list" {
  var student = Student.new(increment + "rule spare 0 -> 0 R halt")
  expect not student.press("\t\t\td").contains("spare")
}

test "each kind of edit is tested at once, and can be undone" {
  (keys, shown) = each(
    ("{right}d", "stuck at right 1"),
    ("{down}s", "▸ carry"),
    ("l{clear_line}3\r", "? undecided 1011"),
    ("\te0\r", "✗ fail 0 halt 10 halt 1"),
    ("\td", "1 of 2 pass"),
  )
  var student = Student.new(increment)
  before = student.app().report
  expect student.press(keys).contains(shown)
  student.press("uu")
  expect student.app().report == before
}

data Unsaved {}

Unsaved is Saving {
  fn save(self, _version: Version) -> Saving.save { :ok }
}

test "no keys or clicks break the screen, and undo leads back to the start" (choices: List<u8>) {
  var student = Student.new(increment)
  before = student.bench()
  for choice in choices.first_items(60) {
    _ = student.frame()
    events = student.session.active_events()
    student.session.send_event(events[choice % events.size])
  }

  _ = student.frame()
  var app = copy student.app()
  while not app.past.is_empty() {
    with Saving = Unsaved {} { app.undo() }
  }

  expect app.report.bench == before
}

test "a list's keys act on its selected row, and on no other" {
  rules = "rule a 0 -> 0 R a\nrule a 1 -> 1 R a\nrule a 2 -> 2 R b\n"
  examples = "example 0 -> halt\nexample 00 -> accept\nexample 000 -> reject\n"
  file = rules + examples
  (keys, edited) = each(
    ("\t{down}d", file.replace("example 00 -> accept\n", "")),
    ("\t{down}e 1\r", file.replace("accept", "accept 1")),
    ("\t\t{down}\r1 S halt\r", file + "rule b 0 -> 1 S halt"),
    ("\t\t\t{down}d", file.replace("rule a 2 -> 2 R b\n", "")),
    ("\t\t\t{down}\rc\r", file.replace("R b", "R bc")),
  )
  var student = Student.new(file)
  student.press(keys)
  expect student.bench() == bench_text.parse(edited)
}

test "moving a goal above its twin is an edit, since they may have different comments" {
  var student = Student.new("goal a -> halt\ngoal a -> halt")
  before = student.app().version
  student.press("g{down}k")
  expect student.app().version != before and student.app().version.bench == before.bench
  student.press("u")
  expect student.app().version == before
}
