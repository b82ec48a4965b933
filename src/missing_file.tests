// What `r` does when the file is gone, and what's then saved or printed.
import io
import sockets { FakeSignals }
import system { FakeDisk, FakeEnv, FakeLog, FakeStdin, FakeStdout }
import tasks
import unix { FakeTerminal }
import ./commented_file { exercise }
import ./main { first_file, first_rule, main_with, saved }
import ./student { Student, clear_line, increment, write_file }

with Env = FakeEnv { vars: Map(), arguments: ["bench.tm"] },
  Fs, Disk, FileInfo, FileControl = FakeDisk.new(),
  Log = FakeLog.new(),
  Signals = FakeSignals.new(),
  Stdin = FakeStdin { input: [], stays_open: true },
  Stdout, Console = FakeStdout.new(),
  Terminal = FakeTerminal.new()

test "r on a file that's gone leaves the bench, and warns until it's saved or loaded" {
  var student = Student.new(exercise)
  Fs.files.clear()
  student.press("r")
  student.wait(10s)
  screen = student.press("u")
  expect screen.contains("2 of 3 pass") and screen.contains("The file is missing")
  expect student.app().past.is_empty() and not Fs.files.has("bench.tm")

  keys = each("l{clear_line}50\r", "r")
  if keys == "r" { write_file(exercise) }
  expect not student.press(keys).contains("The file is missing")
}

const signed = "# Ada\n" + increment
const set_limit = "l{clear_line}50\r"

test "after r on a file that's gone, quitting prints the bench with its comments" {
  write_file(signed)
  Stdin.after(3s, "r")
  Stdin.after(13s, each("q", "uq"))
  expect main_with(() => Fs.files.clear()) == 1
  expect Stdout.out.utf8_lossy().count(signed) == 1 and not Fs.files.has("bench.tm")
}

test "after r on a file that's gone, the next edit or undo writes it again with its comments" {
  (before, after, limit) = each(("", set_limit, "50"), (set_limit, "u", "10000"))
  write_file(signed)
  Stdin.after(1s, before + "\t")
  Stdin.after(3s, "r{after}q")
  expect main_with(() => Fs.files.clear()) == 0
  expect saved() == signed.replace("10000", limit) and not Stdout.out.contains("# Ada")
}

test "an edit that can't be saved because the folder is gone is printed once, even after r" {
  Env.arguments = ["work/bench.tm"]
  io.make_folders("work")
  io.save("work/bench.tm", signed)
  Stdin.after(3s, "{set_limit}rq")
  expect main_with(() => io.rename("work", "moved") catch e { panic("{e}") }) == 1
  expect Stdout.out.utf8_lossy().count("# Ada") == 1
    and Stdout.out.contains(signed.replace("10000", "50"))
}

test "r does nothing in a new bench that has had no file and no edit" {
  Stdin.after(1s, "r")
  Stdin.after(3s, "q")
  expect main_with(() => {}) == 0 and not Fs.files.has("bench.tm")
  expect not Stdout.out.contains("is missing") and not Stdout.out.contains("limit 10000")
}

test "r leaves a new bench's first edit on the screen, if that couldn't be saved" {
  Fs.free_bytes = 0
  Stdin.after(1s, first_rule + "r")
  Stdin.after(3s, "q")
  expect main_with(() => {}) == 1 and Stdout.out.utf8_lossy().count(first_file) == 1
  expect Stdout.out.contains("The file is missing") and not Stdout.out.contains("A reload replaced")
}

test "a bench whose file was gone is printed with its own comments if another takes its place" {
  write_file(signed)
  Stdin.after(3s, "r")
  Stdin.after(5s, "rq")
  code = main_with(() => {
    Fs.files.clear()
    _ = tasks.sleep(2s)
    write_file("limit 7")
  })

  expect code == 1 and Stdout.out.contains(signed) and saved() == "limit 7"
}
