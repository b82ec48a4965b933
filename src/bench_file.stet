// The file that keeps a bench. An editor, or another run of this program, may change it at any
// time.
import io
import ./bench { Bench }
import ./bench_text { BadLine }
import ./comments { Comments }

// The screen is frozen while a save waits for its turn.
const save_wait = 2s

pub data FileProblem { message: Text }

pub type Presence =
  | unneeded  // There has been no file and no edit.
  | expected
  | missing  // A reload found no file, and nothing has been saved or loaded since.

pub type BenchFile {
  path: Path,
  pub readonly presence: Presence,
  // The bench that the file held when it was last read or written.
  pub readonly saved: Bench,
  // A save can fail after it has replaced the file, so the file may hold one of these instead.
  in_doubt: List<Bench> = [],
  // These are kept as an editor last left them, so that undoing a deletion puts the line back
  // beside its comment.
  comments: Frozen<Comments>,
  // Whether the file had a `start` line when it was last seen. A new file gets one.
  keeps_start: Bool,
}

// A missing file counts as a new bench, and isn't created until there's something to save.
pub fn BenchFile.open(take path: Path) -> BenchFile {
  var presence = Presence.expected
  text = io.read_text(path) catch e {
    if e.reason is not :missing { fail FileProblem { message: "{e.unquoted()}" } }
    presence = :unneeded
    ""
  }

  saved = bench_text.parse(text) catch bad {
    fail FileProblem { message: "line {bad.number}: {bad.message}" }
  }

  keeps_start = presence is :unneeded or bench_text.has_start_line(text)
  BenchFile { path, presence, saved, comments: Frozen.of(Comments.of(text)), keeps_start }
}

// Returns false if there's no file, and then keeps what was last seen of it.
pub fn BenchFile.reload(edit self) -> Bool {
  file = BenchFile.open(@path)
  if file.presence is :expected {
    self = file
    return true
  }

  if @presence is :expected { @presence = :missing }
  false
}

pub fn BenchFile.is_saved(self, bench: Bench) -> Bool {
  bench == @saved and @in_doubt.is_empty() and @presence is not :missing
}

pub fn BenchFile.text_for(self, bench: Bench) -> Text {
  @comments.added_to(bench_text.format(bench, @keeps_start))
}

// Refuses to replace a bench that this program hasn't seen, and keeps the file's comments.
pub fn BenchFile.save(edit self, bench: Bench) {
  claim @saved == if succeeds { bench } else { old @saved }
  claim if succeeds { @is_saved(bench) }

  if @is_saved(bench) { return }
  if @presence is :unneeded { @presence = :expected }
  known = @in_doubt + [@saved, bench]
  path = copy @path
  io.update(path, wait: save_wait, contents => {
    if contents is some(bytes) and bytes != @text_for(@saved) {
      if bytes.utf8() is some(text) and holds_one_of(text, known) {
        @comments = Frozen.of(Comments.of(text))
        @keeps_start = bench_text.has_start_line(text)
      } else {
        fail FileProblem { message: "the file was changed elsewhere" }
      }
    }

    @text_for(bench).into_bytes()
  }) catch io.Error(e) {
    if may_hold(@path, bench) { @in_doubt.push_unique(bench) }
    fail FileProblem { message: "{e.unquoted()}" }
  }

  @presence = :expected
  @keeps_start = @keeps_start or bench_text.needs_start_line(bench)
  @saved = bench
  @in_doubt.clear()
}

fn holds_one_of(text: Str, benches: [Bench]) -> Bool {
  benches.has(bench_text.parse(text)) catch BadLine(_) { false }
}

// A file that can't be read just now might hold anything.
fn may_hold(path: Path, bench: Bench) -> Bool {
  (BenchFile.open(path).saved == bench) catch FileProblem(_) { true }
}
