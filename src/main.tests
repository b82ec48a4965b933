// These tests run the real main on a fake terminal. Time is simulated, so waiting takes no time.
import random
import sockets { FakeSignals }
import system { FakeDisk, FakeEnv, FakeLog, FakeStdin, FakeStdout }
import tasks
import unix { FakeStderr, FakeTerminal }
import ./bench_text
import ./student { Student, clear_line, ctrl_c, increment, read_file, write_file }

with Env = FakeEnv { vars: Map(), arguments: ["bench.tm"] },
  Fs, Disk, FileInfo, FileControl = FakeDisk.new(),
  Log = FakeLog.new(),
  Signals = FakeSignals.new(),
  Stdin = FakeStdin { input: [], stays_open: true },
  Stdout, Console = FakeStdout.new(),
  Terminal = FakeTerminal.new()

test "q quits, and the terminal is put back" {
  // If the q were lost, the program would rightly keep running.
  run_as_written()
  Stdin.after(2s, "q")
  expect main() == 0 and Terminal.mode is :normal
  expect Stdout.out.contains("Examples") and not Fs.files.has("bench.tm")
}

test "Ctrl-C isn't a success" {
  run_as_written()
  Stdin.after(1s, ctrl_c)
  expect main() == 130
}

test "the terminal is put back after SIGTERM" {
  run_as_written()  // If the signal were lost, the program would rightly keep running.
  Signals.after(1s, :term)
  _ = main()
  expect Terminal.mode is :normal and Signals.exit_signal == :term
}

test "it says so if there's no terminal" {
  Terminal.attached = false
  expect main() == 1 and Log.lines.any(line => line.contains("can't use the terminal"))
}

test "a file that isn't a bench is refused and left alone" {
  run_as_written()
  write_file("limit 5\nshopping list")
  expect main() == 1 and read_file() == "limit 5\nshopping list"
  expect Log.lines.any(line => line.contains("turing: line 2: Expected start"))
}

test "a file with a bad goal or bad tapes is refused and left alone" {
  run_as_written()
  text = each(
    "tapes ab 16",
    "tapes a 21",
    "tapes aa 2",
    "tapes a_ 2",
    "tapes ab 2\ntapes ab 2",
    "goal ab -> accept",
    "goal a _ b -> accept",
    "goal a^2 -> accept",
    "goal a^n $n -> accept",
    "goal $w -> halt $v",
    "goal $w -> endless $w",
    "goal $a $b $c $d $e -> accept",
    "goal -> accept",
  )
  write_file(text)
  expect main() == 1 and read_file() == text
  expect Log.lines.any(line => line.contains("turing: line {text.lines().size}: "))
}

test "comments count as lines, and only a whole line that begins with # is one" {
  run_as_written()
  (text, reason) = each(
    ("# one\n\n# three\nlimit 0", "line 4: The step limit"),
    ("rule a 1 -> 1 R a # go on", "line 1: Write STATE READ"),
    ("// note", "line 1: Expected start"),
    ("// note", "A comment begins with #."),
    ("\x0c# after a form feed", "line 1: Expected start"),
  )
  write_file(text)
  expect main() == 1 and read_file() == text
  expect Log.lines.any(line => line.contains(reason))
}

pub const first_rule = "\r1 R halt\r"
const first_lines = "limit 10000\n\nrule start _ -> 1 R halt\n\n"
pub const first_file = "start start\n" + first_lines

pub fn saved() -> Text {
  if Fs.files.has("bench.tm") { read_file() } else { "" }
}

// Runs main, and calls `interfere` when two seconds have passed.
pub fn main_with(interfere: concurrent fn()) -> u8 {
  run_as_written()
  (code, _) = tasks.all(
    () => main(),
    () => {
      _ = tasks.sleep(2s)
      interfere()
    },
  )
  code
}

test "an edit is saved while the program is still running" {
  Stdin.after(1s, first_rule)
  Stdin.after(3s, "q")
  expect main_with(() => { expect saved() == first_file }) == 0
}

test "a last edit is saved, however the program is left" {
  run_as_written()
  Stdin.after(1s, first_rule + each("q", ctrl_c, ""))
  Signals.after(1010ms, :hup)
  _ = main()
  expect saved() == first_file
}

test "work that can't be saved is printed at the end" {
  run_as_written()
  Fs.free_bytes = 0
  Stdin.after(1s, first_rule)
  Stdin.after(2s, "q")
  expect main() == 1 and Stdout.out.contains("Not saved") and Stdout.out.contains(first_file)
}

test "unsaved work is printed with the comments, which can't control the terminal" {
  run_as_written()
  write_file("\t# Zoë → 繰り\x1b[2J")
  Fs.free_bytes = 0
  Stdin.after(1s, first_rule)
  Stdin.after(2s, each("q", "rq"))
  expect main() == 1 and Stdout.out.contains("\t# Zoë → 繰り\u{fffd}[2J\n" + first_lines)
}

test "a comment that's added during a sitting is still there after the last edit" {
  Stdin.after(3s, first_rule + "q")
  expect main_with(() => write_file("# Ada")) == 0
  expect saved() == "# Ada\n" + first_lines
}

test "after a change elsewhere, r takes that version, and then u and y take the student's own" {
  (keys, code, kept) = each(("q", 1, "limit 7"), ("rq", 1, "limit 7"), ("ruyq", 0, first_lines))
  Stdin.after(3s, first_rule)
  Stdin.after(4s, keys)
  expect main_with(() => write_file("limit 7")) == code
  expect saved() == kept and Stdout.out.contains("changed elsewhere")
}

test "Ctrl-C quits while undo is asking, and leaves the version that was loaded" {
  Stdin.after(3s, "ru")
  Stdin.after(4s, ctrl_c)
  expect main_with(() => write_file("limit 7")) == 130
  expect saved() == "limit 7"
}

test "reloading a file that has a mistake says where it is" {
  Stdin.after(3s, "r")
  Stdin.after(4s, "q")
  expect main_with(() => write_file("limit 0")) == 0
  expect saved() == "limit 0" and Stdout.out.contains("Not loaded: line 1")
}

const mistaken = increment + "rule carry _ -> 1 X halt\n"

test "the warning that a file wasn't loaded goes after a few seconds, and the bench stays" {
  var student = Student.new(increment)
  write_file(mistaken)
  warning = "Not loaded: line 13: A move is L (left), R (right) or S (stay)."
  expect student.press("r").contains(warning) and student.wait(4s).contains(warning)
  screen = student.wait(3s)
  expect not screen.contains("Not loaded") and screen.contains("2 of 3 pass")
}

test "quitting after that warning has gone is a success, and leaves the file alone" {
  write_file(increment)
  Stdin.after(3s, "r")
  Stdin.after(10s, "q")
  expect main_with(() => write_file(mistaken)) == 0 and saved() == mistaken
}

test "a save that failed is tried again while the program is still running" {
  Fs.free_bytes = 0
  Stdin.after(1s, first_rule)
  Stdin.after(10s, "q")
  code = main_with(() => {
    expect saved() == "" and Stdout.out.contains("Not saved")
    Fs.free_bytes = 1_000_000
    _ = tasks.sleep(6s)
    expect saved() == first_file
  })

  expect code == 0
}

test "unsaved work that a reload replaced is printed at the end" {
  run_as_written()
  write_file("start start")
  Fs.free_bytes = 0
  Stdin.after(1s, first_rule)
  Stdin.after(2s, "r")
  Stdin.after(3s, "q")
  expect main() == 1 and Stdout.out.contains(first_file)
  expect Stdout.out.contains("A reload replaced unsaved edits")
}

test "each bench that a reload replaced is printed in turn, with the file's comments"
    with Stderr = FakeStderr.new() {
  signed = "# Ada\n" + increment
  write_file(signed)
  Stdin.after(3s, "l{clear_line}50\rr")
  Stdin.after(5s, "l{clear_line}60\rrq")
  code = main_with(() => {
    write_file(signed.replace("10000", "7"))
    _ = tasks.sleep(2s)
    write_file(signed.replace("10000", "8"))
  })

  expect code == 1 and saved() == signed.replace("10000", "8")
  expect Stdout.out.ends_with("{signed.replace("10000", "50")}\n{signed.replace("10000", "60")}\n")
  expect Stderr.bytes
    == "turing: your bench is printed above, since it wasn't saved: a reload replaced it\n".repeat(
      2
    )
}

test "a reload leaves nothing to print if the work had been saved" {
  Stdin.after(1s, first_rule)
  Stdin.after(3s, "rq")
  expect main_with(() => write_file("limit 7")) == 0
  expect saved() == "limit 7" and not Stdout.out.contains("unsaved")
}

type Event =
  | add
  | undo
  | undo_and_agree
  | reload
  | wait
  | add_elsewhere
  | comment
  | lose_file
  | fill_disk
  | break_syncs
  | mend_disk

// A student at work. `owed` has the line of each example or comment that she, or somebody with an
// editor, has added, and that she hasn't taken off the screen with undo. For an editor's examples,
// which are the ones that accept, she also has to agree that they'll be lost.
type Model { student: Student, owed: List<Text> = [] }

fn Model.open() -> Model {
  var student = Student.open()
  student.press("\t")
  Model { student }
}

fn Model.bench_text(self) -> Text { bench_text.format(@student.bench()) }

fn Model.add_in_editor(edit self, line: Str) {
  // Whoever writes a file afresh decides which comments it has.
  if not Fs.files.has("bench.tm") { @owed.retain(owed => not owed.starts_with("#")) }
  write_file(saved() + line)
  @owed.push(line)
}

// `number` makes the event's example differ from all the others.
fn Model.go_through(edit self, event: Event, number: Int) {
  example = "{number} -> halt"
  match event {
    :add => {
      @student.press("a{example}\r")
      @owed.push("example {example}\n")
    }
    :undo | :undo_and_agree => {
      before = @bench_text()
      has_agreed = @student.press("u").contains("will be lost") and event is :undo_and_agree
      @student.press(if has_agreed { "y" } else { "n" })
      after = @bench_text()
      @owed.retain(line => {
        is_undone = before.contains(line) and not after.contains(line)
        not is_undone or (line.contains("accept") and not has_agreed)
      })
    }
    :reload => @student.press("r")
    :wait => @student.wait(6s)
    :add_elsewhere => @add_in_editor("example {number} -> accept\n")
    :comment => @add_in_editor("# note {number}\n")
    :lose_file => {
      // The bench can only answer for what it has seen, and only notices the loss if it looks.
      @student.press("r")
      Fs.files.clear()
      @student.press("r")
    }
    :fill_disk => Fs.free_bytes = 0
    :break_syncs => Fs.syncs_before_failure = 1  // The next save fails when it's nearly done.
    :mend_disk => (Fs.free_bytes, Fs.syncs_before_failure) = (1_000_000, none)
  }
}

test "whatever happens, work that wasn't undone ends up saved or printed" {
  run_as_written()
  var rng = random.new(u64(each(0..200))), model = Model.open()
  for number in 0..12 {
    model.go_through(Event.all[rng.below(Event.all.size)], number)
  }

  was_safe = model.student.workspace.saver.risks().is_empty()
  is_all_saved = save_or_print(edit model.student.workspace)
  expect is_all_saved == Stdout.out.is_empty() and (is_all_saved or not was_safe)
  for line in model.owed { expect saved().contains(line) or Stdout.out.contains(line) }
}

test "if nobody else changes the file, it catches up with the screen once the disk works" {
  run_as_written()
  events: List<Event> = [
    :add,
    :undo_and_agree,
    :reload,
    :wait,
    :wait,
    :fill_disk,
    :break_syncs,
    :mend_disk,
  ]
  var rng = random.new(u64(each(0..200))), model = Model.open()
  for number in 0..12 { model.go_through(events[rng.below(events.size)], number) }
  for event in [Event.mend_disk, :wait] { model.go_through(event, 0) }
  expect bench_text.parse(saved()) == model.student.bench()
}

test "each edit and undo is in the file before any time has passed" {
  run_as_written()
  var rng = random.new(u64(each(0..20))), model = Model.open()
  for number in 0..12 {
    model.go_through([Event.add, :undo][rng.below(2)], number)
    expect bench_text.parse(saved()) == model.student.bench()
  }
}
