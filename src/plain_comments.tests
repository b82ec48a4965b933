// A plain model of where each comment belongs, against the file after every edit of a sitting.
import random
import system { FakeDisk }
import ./student {
  Student, clear_line, down, escape, home, left, read_file, right, shift_tab, up, write_file,
}

with Fs, Disk, FileInfo, FileControl = FakeDisk.new()

type Kind = rule | example | goal

// A line and its comments, which all differ. `text` is none once it's deleted.
data Line { number: Int, kind: Kind, text: Text?, above: Text = "", below: Text = "" }

// What the student's file should hold.
type Model {
  student: Student,
  lines: List<Line>,
  past: List<List<Line>> = [],
  // Nothing says whose these are, since their lines were deleted in an earlier sitting.
  strays: List<Text> = [],
}

fn file_of(lines: [Line]) -> Text {
  var file = "# Ada\nstart a\nlimit 5\n"
  for line in lines.sorted_by(line => Int(line.kind)) {
    file.add(line.above)
    if line.text is some(text) { file.add("{line.kind.name} {text}\n") }
    if not line.below.is_empty() { file.add("{line.below}\n") }
  }

  file + "# the end\n"
}

// There are few enough that examples and goals often repeat. A rule gets a place that's free.
fn random_text(kind: Kind, others: [Line], edit rng: random.Rng) -> Text {
  if kind is not :rule {
    return "{rng.below(2)} -> {["halt", "accept"][rng.below(2)]}"
  }

  loop {
    place = "{["a", "b", "c"][rng.below(3)]} {rng.below(8)} -> "
    if not others.any(line => line.text is some(text) and text.starts_with(place)) {
      return "{place}{rng.below(2)} R halt"
    }
  }
}

fn Model.open(take lines: List<Line>) -> Model { Model { student: Student.open((60, 10)), lines } }

fn Model.at_random(edit rng: random.Rng) -> Model {
  var lines = List<Line>()
  for number in 0..10 {
    kind = Kind.all[rng.below(3)]
    above: Text = if rng.below(3) > 0 { "# above {number}\n" } else { "" }
    below: Text = if rng.below(3) == 0 { "# below {number}\n" } else { "" }
    lines.push(Line { number, kind, text: random_text(kind, lines, edit rng), above, below })
  }

  write_file(file_of(lines))
  Model.open(lines)
}

// Goes from the table to this kind's panel, types the keys and comes back.
fn Model.press_in(edit self, kind: Kind, keys: Str) {
  @student.press(match kind {
    :rule => "{keys}"
    :example => "\t{keys}{shift_tab}"
    :goal => "g{keys}{escape}"
  })
}

// The keys that select a line, which is at `row` among those of its kind.
fn Model.way_to(self, line: Line, row: Size) -> Text {
  if line.kind is not :rule { return home + down.repeat(row) }
  report = @student.app().report
  rule = report.bench.machine.rules[row]
  y = report.states.find(rule.state) else panic("it has no row")
  x = report.symbols.find(rule.reads) else panic("it has no column")
  up.repeat(@student.app().selected.row)
    + left.repeat(@student.app().selected.column)
    + down.repeat(y)
    + right.repeat(x)
}

fn Model.edit_at_random(edit self, number: Int, edit rng: random.Rng) {
  before = copy @lines
  kind = Kind.all[rng.below(3)]
  rows = List
    .filled_by(before.size, at => at)
    .filter(at => before[at].kind == kind and before[at].text is not none)
  if rows.is_empty() or rng.below(6) == 0 {
    text = random_text(kind, before, edit rng)
    @press_in(kind, "a{text}\r")
    @lines.push(Line { number, kind, text })
  } else {
    row = rng.below(rows.size)
    @edit_line(rows, row, edit rng)
  }

  if @lines != before { @past.push(before) }
}

// `rows` has the index of each line of one kind that's still there.
fn Model.edit_line(edit self, rows: [Int], row: Size, edit rng: random.Rng) {
  at = rows[row]
  line = copy @lines[at]
  way = @way_to(line, row)
  if rng.below(4) == 0 {
    @press_in(line.kind, way + "d")
    @lines[at].text = none
  } else if line.kind is :goal and row > 0 and rng.below(2) == 0 {
    @press_in(:goal, way + "k")
    @lines.swap(rows[row - 1], at)
  } else {
    text = random_text(line.kind, @lines.filter(other => other != line), edit rng)
    @press_in(line.kind, "{way}{if line.kind is :rule { "\r" } else { "e" }}{clear_line}{text}\r")
    @lines[at].text = text

    // A rule that's moved to another place in the table becomes the last.
    if line.kind is :rule and line.text is some(was) and was[..3] != text[..3] {
      @lines.push(@lines.remove(at))
    }
  }
}

fn Model.start_again(edit self) {
  var strays = copy @strays
  for line in @lines.filter(line => line.text is none) {
    strays.extend((line.above + line.below).lines().map(comment => copy comment))
  }

  self = Model { ..Model.open(@lines.filter(line => line.text is not none)), strays }
}

fn Model.expect_file(self) {
  file = read_file()
  lines = file.lines().map(line => copy line)
  expect lines.filter(line => not line.is_empty() and not @strays.has(line))
    == file_of(@lines).lines().map(line => copy line).filter(line => not line.is_empty())
  for stray in @strays { expect lines.count(line => line == stray) == 1 }
  for line in @lines {
    if line.text is some(text) {
      expect file.contains("{line.above}{line.kind.name} {text}\n{line.below}")
    }

    if not line.below.is_empty() { expect file.contains("{line.below}\n") }
  }
}

test "a comment stays with its line through edits, moves, undos, reloads and failed saves" {
  run_as_written()
  var rng = random.new(u64(each(0..100))), model = Model.at_random(edit rng)
  for turn in 0..8 {
    // Some edits may pile up unsaved, or reach the file and still be called failures.
    if rng.below(4) == 0 { Fs.free_bytes = 0 }
    if rng.below(4) == 0 { Fs.syncs_before_failure = 1 }
    for step in 0..1 + rng.below(3) {
      if rng.below(3) == 0 and model.past.pop() is some(lines) {
        model.student.press("u")
        model.lines = lines
      } else {
        model.edit_at_random(10 + 3 * turn + step, edit rng)
      }
    }

    (Fs.free_bytes, Fs.syncs_before_failure) = (1_000_000, none)
    model.student.wait(6s)
    model.expect_file()

    if rng.below(3) == 0 {
      write_file("# turn {turn}\n" + read_file())
      model.strays.push("# turn {turn}")
    }

    if rng.below(3) == 0 { model.student.press("r") }
    if rng.below(8) == 0 { model.start_again() }
  }
}
