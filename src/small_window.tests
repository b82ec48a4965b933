// The overview in a small window, with any warnings below it.
import random
import system { FakeDisk }
import extra/term_ui as ui
import extra/tui { Frame }
import ./look
import ./machine { Slot }
import ./notation
import ./plain_goal { random_goal }
import ./screen
import ./student {
  Student, clear_line, down, end, escape, home, increment, left, page_down, page_up, palindrome,
  read_file, right, shift_tab, squeezed, up, write_file,
}

with Fs, Disk, FileInfo, FileControl = FakeDisk.new()

test "a short window shows the selected example, before and after it's opened" {
  var student = Student.new(palindrome, each((80, 12), (80, 13), (120, 10)))
  expect student.press("\t" + down.repeat(4)).contains("✗ fail aba")
  expect student.press("\r").contains("Step 15 of 15")
  expect student.press(escape).contains("✗ fail aba")
}

test "a short window shows the selected unused rule, and the table's selected row" {
  var student = Student.new(palindrome, (60, 10))
  expect student.press("\t\t\t").contains("want_a _ -> _ S accept")
  expect student.press(down).contains("want_b a -> a S reject")
  expect student.press("\t" + down.repeat(5)).contains("back a L back b L back _ R take")
}

test "a short window shows the selected missing rule" {
  var student = Student.new(increment, (120, 10))
  expect student.press("\t\t").contains("carry _ needed by 1 example")
}

test "the selected example stays beside a warning, even when the window shrinks" {
  var student = Student.new(palindrome, (80, 14))
  write_file(palindrome + "example bb -> accept\n")
  student.press("l{clear_line}500\r\t")
  for size in [(80, 14), (60, 10)] {
    student.session.resize(size)
    screen = squeezed(student.screen())
    expect screen.contains("✓ pass _ accept")
    expect screen.contains("Not saved: the file was changed elsewhere")
  }
}

test "long warnings are cut short, so that each has some room and so does the selected row" {
  name = "long_name".repeat(each(1, 8, 20, 100))
  var student = Student.new(palindrome, (60, 10))
  write_file(increment)
  student.press("l{clear_line}500\rr")
  write_file("rule {name} 1 -> 1 R a\n".repeat(2))
  screen = squeezed(student.press("l{clear_line}600\rr\t"))
  for shown in [
    "✓ pass 0 halt 1",
    "A reload replaced unsaved edits. Undo brings them back, or quitting prints them.",
    "Not saved: the file was changed elsewhere. (r reloads the file.)",
    "Not loaded: line 2: There's already a rule for",
  ] {
    expect screen.contains(shown)
  }
}

// Brings up all four warnings.
pub fn raise_every_warning(edit student: Student) {
  write_file(increment)
  student.press("l{clear_line}500\rr")
  Fs.files.clear()
  student.press("r")
  write_file("shopping list")
  student.press("l{clear_line}600\rr")
}

pub const every_warning = [
  "A reload replaced",
  "The file is missing.",
  "Not saved: ",
  "Not loaded: ",
]

test "60 by 10 has room for the selected row and something of all four warnings" {
  var student = Student.new(palindrome, (60, 10))
  raise_every_warning(edit student)
  screen = squeezed(student.press("\t"))
  expect screen.contains("✓ pass 0 halt 1") and every_warning.all(start => screen.contains(start))
}

test "a short window keeps its panel behind a prompt" {
  var student = Student.new(palindrome, (120, 10))
  expect student.press("\tl").contains("Examples: 4 of 5 pass")
}

test "d deletes nothing in a window that's too small for the selected row" {
  var student = Student.new(palindrome, each((40, 1), (10, 24)))
  student.press(each("d", "\td", "\t\t\td"))
  expect read_file() == palindrome
}

test "a window of 80 by 24 has all four panels" {
  var student = Student.new(palindrome)
  student.press("\t".repeat(each(0..4)))
  lines = student.frame().text().lines()
  for (row, title) in [(0, "Table"), (9, "Examples"), (19, "Missing"), (19, "Unused")] {
    expect lines[row].contains("╭ {title}")
  }

  expect lines[23].contains("q quit")
}

const panels = ["table", "examples", "missing", "unused"]

// Any panel may be empty or too long for its room. No name is cut short at 60 columns.
fn random_file(edit rng: random.Rng) -> Text {
  var file = "limit 20\n"
  prefix = ["q", "state"][rng.below(2)]
  symbols = "_0123456".char_list()[..1 + rng.below(8)]
  for state in 0..rng.below(12) {
    for symbol in symbols {
      if rng.below(4) == 0 { continue }
      file.add("rule {prefix}{state} {symbol} -> {symbol} R {prefix}{rng.below(12)}\n")
    }
  }

  for number in 0..rng.below(14) { file.add("example {(7 * number).to_radix(4, 1)} -> halt\n") }
  file
}

// Brings up some of the three warnings, and returns them.
fn Student.raise_warnings(edit self, edit rng: random.Rng) -> List<Text> {
  var warnings = List<Text>()
  if rng.below(2) == 0 {
    write_file("start elsewhere\n" + read_file())
    @press("l{clear_line}21\rr")
    warnings.push(
      "A reload replaced unsaved edits. Undo brings them back, or quitting prints them."
    )
  }

  if rng.below(2) == 0 {
    write_file("shopping list")
    @press("l{clear_line}22\r")
    warnings.push("Not saved: the file was changed elsewhere. (r reloads the file.)")
  }

  if rng.below(2) == 0 {
    write_file("shopping list")
    @press("r")
    warnings.push(
      "Not loaded: line 1: Expected start STATE, limit STEPS, a rule, an example, a goal or tapes. "
        + "A comment begins with #."
    )
  }

  warnings
}

// Moves about without an edit, and returns how many panels further on the focus should be.
fn Student.wander(edit self, edit rng: random.Rng) -> Int {
  (keys, tabs) = match rng.below(8) {
    0..=1 => ("\t", 1)
    2 => (shift_tab, 3)
    3 => ([up, left, home, page_up][rng.below(4)], 0)
    4 => ([end, page_down][rng.below(2)], 0)
    5 => ([down, right][rng.below(2)].repeat(rng.below(9)), 0)
    6 => ("\r" + escape, 0)
    else => ("?" + escape, 0)
  }

  @press(keys)
  tabs
}

// Whether the highlighted place of the table has this text, beside its state and under its symbol.
fn shows_place(frame: Frame, slot: Slot, text: Str) -> Bool {
  rows = screen.grid(frame)
  for row in rows {
    column = row.find_where(glyph => glyph.style.reverse) else continue
    return ui.highlighted_text(frame).trim() == text
      and screen.text_of(row[..column]).contains(" {slot.state} ")
      and rows[1][column].char == slot.symbol
  }

  false
}

fn highlights(frame: Frame, words: Str) -> Bool {
  " {squeezed(ui.highlighted_text(frame))} ".contains(" {words} ")
}

// Whether the screen has what's selected in this panel. It's none if the panel is empty.
fn Student.shows_selection(edit self, panel: Str) -> Bool? {
  frame = @frame()
  app = @app()
  (report, machine) = (app.report, app.report.bench.machine)
  match panel {
    "table" => {
      slot = app.cursor()
      index = machine.find(slot)
        else return shows_place(frame, slot, "·") or shows_place(frame, slot, "missing")
      shows_place(frame, slot, notation.action_text(machine.rules[index]))
    }
    "examples" => {
      example = try report.bench.examples.get(app.selected.example)
      verdict = look.verdict_text(report.verdict(app.selected.example))
      highlights(frame, "{verdict} {notation.tape_text(example.input)}")
    }
    "goals" => {
      goal = try report.bench.goals.get(app.selected.goal)
      highlights(frame, notation.goal_text(goal))
    }
    "counterexamples" => {
      finding = try (try app.trial).listed.get(app.selected.counterexample)
      highlights(
        frame,
        "{look.verdict_text(finding.verdict)} {notation.tape_text(finding.example.input)}",
      )
    }
    "missing" => {
      slot = try report.missing.get(app.selected.missing)
      highlights(frame, "{slot.state} {slot.symbol}")
    }
    else => {
      index = try report.unused.get(app.selected.unused)
      highlights(frame, notation.rule_text(machine.rules[index]))
    }
  }
}

test "from 60 by 10 up, the selected row and every warning are shown, and Tab goes round" {
  run_as_written()
  var rng = random.new(u64(each(0..150)))
  var student = Student.new(random_file(edit rng)), focus = 0
  warnings = student.raise_warnings(edit rng)
  for turn in 0..20 {
    if turn % 3 == 0 {
      student.session.resize((60 + rng.below(3) * rng.below(40), 10 + rng.below(15)))
    }

    if turn == 10 { student.session.resize((60, 10)) }
    if turn % 2 == 0 { focus = (focus + student.wander(edit rng)) % panels.size }
    expect student.shows_selection(panels[focus]) != false
    expect student.session.focused_name() == panels[focus]
    for warning in warnings { expect squeezed(student.frame().text()).contains(warning) }
  }
}

test "in a window of any size, d only deletes what's on the screen" {
  run_as_written()
  var rng = random.new(u64(each(0..150)))
  var student = Student.new(random_file(edit rng)), focus = 0
  _ = student.raise_warnings(edit rng)
  for _ in 0..12 {
    focus = (focus + student.wander(edit rng)) % panels.size
    columns = 1 + rng.below(80)
    student.session.resize((columns, 1 + rng.below(24)))
    is_shown = student.shows_selection(panels[focus]) == true

    before = copy student.app()
    slot = before.cursor()
    has_rule = before.report.bench.machine.find(slot) is not none
    can_delete = panels[focus] != "missing" and (panels[focus] != "table" or has_rule)
    student.press("d")
    has_deleted = student.bench() != before.report.bench
    if has_deleted { expect is_shown }

    // It would be easy to pass that by never deleting anything.
    if is_shown and can_delete and columns >= 30 { expect has_deleted }
  }
}

const goal_panels = ["goals", "counterexamples"]

fn random_file_with_goals(edit rng: random.Rng) -> Text {
  var file = random_file(edit rng)
  for _ in 0..rng.below(12) { file.add("goal {random_goal(edit rng, "01")}\n") }
  if rng.below(8) > 0 { file.add("tapes 01 {rng.below(5)}\n") }
  file
}

// Moves about without an edit, and returns the panel that should have the focus.
fn Student.wander_in_goals(edit self, edit focus: Size, edit rng: random.Rng) -> Text {
  keys = ["\t", "\t", up, down, home, end, page_down][rng.below(7)]
  @press(keys)
  if keys == "\t" { focus = 1 - focus }
  goal_panels[focus]
}

test "from 60 by 10 up, the goals' screen shows the selected row, every warning and the counts" {
  run_as_written()
  var rng = random.new(u64(each(0..60)))
  var student = Student.new(random_file_with_goals(edit rng)), focus: Size = 0
  warnings = student.raise_warnings(edit rng)
  student.press("g")
  student.wait()
  for turn in 0..10 {
    size = (60 + rng.below(3) * rng.below(40), 10 + rng.below(15))
    student.session.resize(if turn % 3 == 0 { (60, 10) } else { size })
    panel = student.wander_in_goals(edit focus, edit rng)
    expect student.shows_selection(panel) != false and student.session.focused_name() == panel

    shown = squeezed(student.frame().text())
    for warning in warnings { expect shown.contains(warning) }

    // All three warnings can leave room for nothing but the panel.
    if student.app().trial is some(trial) and warnings.size < 3 {
      expect shown.contains(
        "{trial.passed} pass, {trial.failed} fail, {trial.undecided} undecided, {trial.skipped} skipped"
      )
    }
  }
}

test "in a window of any size, d only deletes a goal that's on the screen" {
  run_as_written()
  var rng = random.new(u64(each(0..60)))
  var student = Student.new(random_file_with_goals(edit rng)), focus: Size = 0
  _ = student.raise_warnings(edit rng)
  student.press("g")
  student.wait()
  for _ in 0..12 {
    panel = student.wander_in_goals(edit focus, edit rng)
    columns = 1 + rng.below(80)
    student.session.resize((columns, 1 + rng.below(24)))
    is_shown = panel == "goals" and student.shows_selection(panel) == true

    before = student.bench()
    student.press("d")
    student.wait(100ms)  // The trial starts afresh, and the warnings stay.
    expect (student.bench() != before) == is_shown
  }
}

test "counts that need two rows are all shown at 60 by 10" {
  var student = Student.new("rule s a -> a S accept\ngoal $w -> accept\ntapes ab 10", (60, 10))
  student.press("g\t")
  shown = squeezed(student.wait())
  expect shown.contains("Tried 2,047 tapes: 1,023 pass, 1,024 fail, 0 undecided, 0 skipped")
  expect shown.contains("✗ fail _ accept")
}
