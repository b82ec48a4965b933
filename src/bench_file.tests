import random
import sim
import system { FakeDisk }
import tasks

with Fs, Disk, FileInfo, FileControl = FakeDisk.new()

fn limited_to(steps: u8) -> Version { Version.new(Bench { ..Bench.new(), step_limit: Int(steps) }) }

fn try_save(take file: BenchFile, version: Version) -> Bool {
  file.save(version) catch FileProblem(_) { return false }
  true
}

test "a missing file is created by the first change" {
  var file = BenchFile.open("a.tm")
  file.save(Version.new(Bench.new()))
  expect not Fs.files.has("a.tm")
  file.save(limited_to(5))
  expect BenchFile.open("a.tm").saved == limited_to(5)
}

test "a change that was made elsewhere isn't overwritten, even if it can't be read" {
  file = BenchFile.open("a.tm")
  theirs = each("limit 7", "shopping list")
  Fs.files["a.tm"] = copy theirs.bytes
  expect not try_save(file, limited_to(5)) and Fs.files["a.tm"] == theirs
}

test "of two runs that save at once, one is kept and the other is told" {
  file = BenchFile.open("a.tm")
  benches = [limited_to(1), limited_to(2)]
  results = tasks.map(benches, bench => try_save(file, bench))
  expect results[0] != results[1]
  expect BenchFile.open("a.tm").saved == benches[if results[0] { 0 } else { 1 }]
}

test "a failing disk and a power cut leave a whole bench, and the new one if it was called saved" {
  var file = BenchFile.open("a.tm")
  file.save(limited_to(1))
  is_saved = simulate(() => try_save(file, limited_to(2)))
  Disk.restart(Sim.below(9))
  found = BenchFile.open("a.tm").saved
  expect found == limited_to(2) or (found == limited_to(1) and not is_saved)
}

test "a file that isn't text is neither opened nor overwritten" {
  file = BenchFile.open("a.tm")
  latin_1 = concat(["start caf", [0xe9]])
  Fs.files["a.tm"] = latin_1
  expect BenchFile.open("a.tm") fails FileProblem { .. }
  expect not try_save(file, limited_to(5)) and Fs.files["a.tm"] == latin_1
}

test "a file that may not be read isn't taken for a new one" {
  var file = BenchFile.open("a.tm")
  file.save(limited_to(5))
  Fs.denied.push("a.tm")
  expect BenchFile.open("a.tm") fails FileProblem { .. }
  expect file.reload(limited_to(5)) fails FileProblem { .. }
  expect file.saved == limited_to(5)
}

test "after a save that reached the file but reported an error, the next one is saved" {
  var file = BenchFile.open("a.tm")
  file.save(limited_to(1))
  Fs.syncs_before_failure = 1  // The new file is synced and renamed, but its folder isn't synced.
  expect file.save(limited_to(2)) fails FileProblem { .. }
  expect BenchFile.open("a.tm").saved == limited_to(2)

  // The student undoes that edit, or makes another.
  Fs.syncs_before_failure = none
  next = limited_to(each(1, 3))
  file.save(next)
  expect BenchFile.open("a.tm").saved == next
}

test "whichever calls fail, a save that returns is in the file, and a working disk takes any save" {
  run_as_written()
  var rng = random.new(u64(each(0..1000))), file = BenchFile.open("a.tm")
  for _ in 0..8 {
    // There are only three benches, so a save often goes back to an earlier one.
    bench = limited_to(u8(1 + rng.below(3)))
    is_disk_working = rng.below(3) == 0
    Fs.failing_calls = if is_disk_working { [] } else { [rng.below(30), rng.below(10)] }
    file.save(bench) catch FileProblem(_) {
      expect not is_disk_working
      continue
    }

    Fs.failing_calls = []
    expect BenchFile.open("a.tm").saved == bench
  }
}

test "a save that was tried again survives a power cut" {
  var file = BenchFile.open("a.tm")
  file.save(limited_to(1))
  Fs.syncs_before_failure = 1
  expect file.save(limited_to(2)) fails FileProblem { .. }
  Fs.syncs_before_failure = none
  file.save(limited_to(2))
  Disk.restart(each(0..9))
  expect BenchFile.open("a.tm").saved == limited_to(2)
}

test "undoing an edit that never reached the file leaves nothing to save" {
  var file = BenchFile.open("a.tm")
  Fs.free_bytes = 0
  expect file.save(limited_to(2)) fails FileProblem { .. }
  expect file.is_saved(Version.new(Bench.new()))
}

test "a file that has gone is written again with the comments that were last seen" {
  Fs.files["a.tm"] = copy "# Ada".bytes
  var file = BenchFile.open("a.tm")
  Fs.files["a.tm"] = copy "# Ada Lovelace".bytes
  file.save(limited_to(1))
  io.remove("a.tm")
  file.save(limited_to(2))
  expect Fs.files["a.tm"] == "# Ada Lovelace\nlimit 2\n\n\n"
}

test "comments survive a failing disk and a power cut" {
  var file = BenchFile.open("a.tm")
  io.save("a.tm", "# Ada\nstart start\n# short\nlimit 10000")
  simulate(() => {
    for steps in 1..=2 {
      file.save(limited_to(u8(steps))) catch FileProblem(_) {}
    }
  })

  Disk.restart(Sim.below(9))
  expect io.read_text("a.tm").starts_with("# Ada\nstart start\n# short\nlimit ")
}

test "a comment that's added while a save is under way is kept" {
  file = BenchFile.open("a.tm")
  (is_saved, _) = simulate(
    only: [],
    () => tasks.all(
      () => try_save(file, limited_to(1)),
      () => io.update("a.tm", had => concat(["# Ada\n", had else "start start\n".bytes])),
    ),
  )

  expect is_saved and Fs.files["a.tm"] == "# Ada\nstart start\nlimit 1\n\n\n"
}

test "the status says that a file is missing until it's saved, even through a failed save" {
  var file = BenchFile.open("a.tm")
  expect not file.reload(file.saved) and file.status is :unneeded
  file.save(limited_to(1))
  io.remove("a.tm")
  expect not file.reload(limited_to(1)) and file.status is :missing

  Fs.free_bytes = 0
  expect file.save(limited_to(each(1, 2))) fails FileProblem { .. }
  expect file.status is :failed(_) and file.status.is_missing()
  Fs.free_bytes = 1_000_000
  file.save(limited_to(1))
  expect file.status is :up_to_date
}
