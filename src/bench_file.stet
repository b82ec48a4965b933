// The file that keeps a bench. An editor, or another run of this program, may change it at any
// time.
import io
import ./bench { Bench }
import ./bench_text { BadLine }

// The screen is frozen while a save waits for its turn.
const save_wait = 2s

pub data FileProblem { message: Text }

// `saved` is the bench that the file held when it was last read or written.
pub type BenchFile { path: Path, pub readonly saved: Bench }

// A missing file counts as a new bench, and isn't created until there's something to save.
pub fn BenchFile.open(take path: Path) -> BenchFile {
  text = io.read_text(path) catch e {
    if e.reason is not :missing { fail FileProblem { message: "{e.unquoted()}" } }
    ""
  }

  saved = bench_text.parse(text) catch bad {
    fail FileProblem { message: "line {bad.number}: {bad.message}" }
  }

  BenchFile { path, saved }
}

pub fn BenchFile.reload(edit self) { self = BenchFile.open(@path) }

// Refuses to replace anything that this program hasn't seen.
pub fn BenchFile.save(edit self, bench: Bench) {
  claim @saved == if succeeds { bench } else { old @saved }

  if bench == @saved { return }
  io.update(@path, wait: save_wait, contents => {
    if contents is some(bytes) and not holds(bytes, @saved) and not holds(bytes, bench) {
      fail FileProblem { message: "the file was changed elsewhere" }
    }

    bench_text.format(bench).into_bytes()
  }) catch io.Error(e) {
    fail FileProblem { message: "{e.unquoted()}" }
  }

  @saved = bench
}

fn holds(bytes: [u8], bench: Bench) -> Bool {
  text = bytes.utf8() else return false
  (bench_text.parse(text) == bench) catch BadLine(_) { false }
}
