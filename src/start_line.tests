// When a save gives the file a `start` line.
import random
import system { FakeDisk }
import ./bench_text { parse }
import ./student { Student, clear_line, down, escape, read_file, up, write_file }

with Fs, Disk, FileInfo, FileControl = FakeDisk.new()

test "switching the first rule off and on again leaves the start state as it was" {
  file = "rule a 1 -> 1 R b\nrule b _ -> _ S accept\nexample 1 -> accept\n"
  var student = Student.new(file)
  write_file("# " + file)
  student.press("r\ta11 -> accept\r")
  expect read_file().contains("example 11") and not read_file().contains("start")

  write_file(read_file().replace("# ", ""))
  expect student.press("r").contains("1 of 2 pass") and student.bench().machine.start == "a"

  // The table's cursor stayed on b.
  student.press("\t\t\t{up}d")
  expect student.bench().machine.start == "a" and student.bench().machine.rules.size == 1
  expect read_file().starts_with("start a\n")
}

test "switching the only rule off and on again leaves the start state as it was" {
  var student = Student.new("# rule a 1 -> 1 R accept\n")
  student.press("\ta1 -> accept\r")
  write_file(read_file().replace("# ", ""))
  expect student.press("r").contains("1 of 1 pass")
}

fn is_start_line(line: Str) -> Bool { line.words().first() == "start" }

fn has_start_line(file: Str) -> Bool { file.lines().any(line => is_start_line(line)) }

fn without_start_line(file: Str) -> Text {
  file.lines().filter(line => not is_start_line(line)).join("\n") + "\n"
}

test "a saved file opens as the bench, and only gains a start line if it needs one" {
  run_as_written()
  var rng = random.new(u64(each(0..100)))
  var student =
    Student.new(["", "# start b\n", "rule b 1 -> 1 R a\nrule a 1 -> 1 R b\n"][rng.below(3)])
  for _ in 0..12 {
    state = ["a", "b", "start"][rng.below(3)]
    if rng.below(3) == 0 {
      // An editor adds the line or takes it away. If that changes the bench, it has to be loaded.
      write_file(["", "", " start\t{state}\n"][rng.below(3)] + without_start_line(read_file()))
      if parse(read_file()) != student.bench() or rng.below(2) == 0 { student.press("r") }
    }

    had_line = has_start_line(read_file())
    rule = "{clear_line}{state} {rng.below(2)} -> 1 R a\r{escape}"
    student.press(["a{rule}", "\r{rule}", "d", "{down}s", "{up}s", "uy"][rng.below(6)])
    needs_line = parse(without_start_line(read_file())) != student.bench()
    expect parse(read_file()) == student.bench()
    expect has_start_line(read_file()) == (had_line or needs_line)
  }
}
