import system { FakeDisk }
import ./helpers { short_setup }
import ./plain_replay { Scene }
import ./student {
  Student, down, end, escape, fates, home, increment, left, page_down, page_up, right, up,
}

with Fs, Disk, FileInfo, FileControl = FakeDisk.new()

fn opened(file: Str, example: Size) -> Student {
  var student = Student.new(file)
  student.press("\t{down.repeat(example)}\r")
  student
}

test "a failure opens at its last step, with the earlier tapes above" {
  var student = opened(increment, 2)
  screen = student.screen()
  stack = screen.lines()
    .filter(line => line.contains(" _ _ "))
    .map(line => line.split_text("│").list()[1].trim())
  expect stack.size == 8 and stack[0] == "0 right _ _ 1 1 1 _ _"
  expect stack[6..] == ["6 carry _ _ 1 0 0 _ _", "7 carry _ _ 0 0 0 _ _"]
  expect screen.contains("Step 7 of 7, head at cell -1")
    and screen.contains("Missing rule: carry _")
}

test "stepping goes either way, and stops at the ends" {
  var student = opened(increment, 2)
  last = student.screen()
  expect student.press(left).contains("Active rule: carry 1 -> 0 L carry")
  expect student.press(right + right) == last
  expect student.press(home + left).contains("Step 0 of 7, head at cell 0")
  expect student.press(end) == last
}

test "Space plays the run from its start to its end" {
  var student = opened(increment, 0)
  expect student.press(" ").contains("Step 0 of 3")
  for step in [1, 2, 3, 3] {
    student.session.advance(play_interval)
    expect student.screen().contains("Step {step} of 3")
  }
}

test "PgUp and PgDn leap a twentieth of a long run, and Up and Down step" {
  var student = Student.new(fates)
  expect student.press("\t{end}\r").contains("Step 10,000 of 10,000")
  for (key, step) in [
    (page_up, "9,500"),
    (up, "9,499"),
    (page_down, "9,999"),
    (page_down, "10,000"),
    (home, "0"),
    (down, "1"),
    (page_up, "0"),
  ] {
    expect student.press(key).contains("Step {step} of 10,000")
  }
}

test "a prompt pauses a run that's playing, and it stays paused afterward" {
  var student = opened(fates, 3)
  expect student.press("{home} ").contains("space pause")
  for _ in 0..10 { student.wait(100ms) }
  expect student.press("l").contains("Step 8 of") and student.wait().contains("Step 8 of")
  student.press(escape)
  screen = student.wait()
  expect screen.contains("Step 8 of") and screen.contains("space play")
}

test "the missing rule can be written on the spot" {
  var student = opened(increment, 2)
  screen = student.press("e1 S halt\r")
  expect screen.contains("✓ pass") and screen.contains("Step 7 of 8")
  expect student.press(escape).contains("3 of 3 pass")
  expect student.highlighted().contains("halt 1000")
}

test "undoing the example that's open closes it" {
  var student = Student.new(increment)
  expect student.press("\ta1 -> halt\r\r").contains("Step 3 of 3")
  expect student.press("u").contains("2 of 3 pass")
}

test "each ending is explained" {
  (file, example, words) = each(
    (fates, 1, "step 7 has the same tape, head and state as step 3"),
    (fates, 2, "1 cell further right each time"),
    (
      "rule a _ -> 1 L b\nrule b _ -> 1 L a\nexample _ -> endless",
      0,
      "2 cells further left each time",
    ),
    (fates, 3, "limit of 10,000 steps. It may or may not stop."),
    ("rule a 1 -> 1 S halt\nexample 10 -> halt 11", 0, "Symbol 2 of its final tape is 0, not 1."),
    ("rule a 1 -> 1 S halt\nexample 1 -> halt 1_1", 0, "Symbol 3 of its final tape is _, not 1."),
  )
  var student = opened(file, example)
  expect student.screen().contains(words)
}

test "a long tape follows the head, and can be scrolled away from it" {
  var student =
    opened("rule a $ -> $ R a\nrule a 1 -> 1 R a\nexample ${"1".repeat(100)} -> halt", 0)
  expect not student.screen().contains("_$11")
  expect student.press("<<<<").contains("_$11")
  for _ in 0..=100 { expect student.press(left).contains("▲") }
}

// The machine walks right over more symbols than the screen has room for.
test "wherever a tape is scrolled, the head is marked at its own cell or not at all" {
  input = "1122121".repeat(9)
  setup = short_setup("a12Ra a21Ra", input)
  var student = opened("rule a 1 -> 2 R a\nrule a 2 -> 1 R a\nexample {input} -> halt", 0)
  for step in 0..=input.size {
    var scene = Scene {
      setup,
      symbols: "12_".char_list(),
      step,
      last_step: input.size,
      first_cell: none,
    }

    student.press(if step == 0 { home } else { right })
    count = scene.expect_on(student.frame()).count
    for (keys, first_cell) in [("<<", -1), (">>", input.size + 2 - count)] {
      student.press(keys)
      scene.first_cell = first_cell
      scene.expect_on(student.frame())
    }
  }
}
