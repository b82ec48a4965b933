// The file that keeps a bench. An editor, or another run of this program, may change it at any
// time.
import io
import ./bench { Bench }
import ./bench_text { BadLine }
import ./comments { Comments }
import ./version { Version }

// The screen is frozen while a save waits for its turn.
const save_wait = 2s

pub data FileProblem { message: Text }

// How the file stands with the last version that was loaded or given to `save`.
pub type Status =
  | unneeded  // There has been no file and no edit.
  | up_to_date
  | missing  // A reload found no file, and there has been no edit since.
  | failed(FailedSave)

pub data FailedSave {
  reason: Text,
  // A save can fail after it has replaced the file, so the file may hold one of these versions.
  in_doubt: List<Version>,
  // A reload found no file, and nothing has been saved or loaded since.
  is_missing: Bool,
}

pub fn Status.is_missing(self) -> Bool {
  match self {
    :unneeded | :up_to_date => false
    :missing => true
    :failed(save) => save.is_missing
  }
}

fn Status.in_doubt(self) -> [Version] {
  :failed(save) = self else return []
  save.in_doubt
}

fn Status.lose_file(edit self) {
  match edit self {
    :unneeded | :missing => {}
    :up_to_date => self = :missing
    :failed(save) => save.is_missing = true
  }
}

fn Status.fail_save(edit self, reason: Str, doubted: Version?) {
  var in_doubt = copy @in_doubt()
  if doubted is some(version) { in_doubt.push_unique(version) }
  self = :failed(FailedSave { reason, in_doubt, is_missing: @is_missing() })
}

pub type BenchFile {
  path: Path,
  pub readonly status: Status,
  // What the file held when it was last read or written.
  pub readonly saved: Version,
  // These are kept as an editor last left them, so that undoing a deletion puts the line back
  // beside its comment.
  comments: Frozen<Comments>,
  // Whether the file had a `start` line when it was last seen. A new file gets one.
  keeps_start: Bool,
}

// A missing file counts as a new bench, and isn't created until there's something to save.
pub fn BenchFile.open(take path: Path) -> BenchFile {
  found = read_text(path)
  text = found else ""
  saved = Version.new(parse(text))
  BenchFile {
    path,
    status: if found is none { :unneeded } else { :up_to_date },
    comments: Frozen.of(Comments.of(text, saved)),
    saved,
    keeps_start: found is none or bench_text.has_start_line(text),
  }
}

// Returns none if the file is missing.
fn read_text(path: Path) -> Text? {
  io.read_text(path) catch e {
    if e.reason is not :missing { fail FileProblem { message: "{e.unquoted()}" } }
    return none
  }
}

fn parse(text: Str) -> Bench {
  bench_text.parse(text) catch bad {
    fail FileProblem { message: "line {bad.number}: {bad.message}" }
  }
}

// Returns false if there's no file, and then keeps what was last seen of it. If the file has the
// bench that's `shown`, that's the version that's saved.
pub fn BenchFile.reload(edit self, shown: Version) -> Bool {
  text = read_text(@path) else {
    @status.lose_file()
    return false
  }

  bench = parse(text)
  if ([shown, @saved] + @status.in_doubt()).first_where(version => version.bench == bench)
      is some(known) {
    @saved = known.with_rest_of(shown)
    @comments = Frozen.of(@comments.reread(text, @saved))
  } else {
    earlier = @saved.with_rest_of(shown)
    @saved = earlier.rewritten(bench)
    @comments = Frozen.of(Comments.of(text, @saved))
  }

  @status = :up_to_date
  @keeps_start = bench_text.has_start_line(text)
  true
}

pub fn BenchFile.is_saved(self, version: Version) -> Bool {
  version.has_same_lines(@saved) and @status.in_doubt().is_empty() and not @status.is_missing()
}

pub fn BenchFile.text_for(self, version: Version) -> Text {
  @comments.text_for(version, @keeps_start)
}

// Refuses to replace a bench that this program hasn't seen, and keeps the file's comments. A
// failure stays in `status` until the next save or load.
pub fn BenchFile.save(edit self, version: Version) {
  claim @saved.bench == if succeeds { version.bench } else { old @saved.bench }
  claim if succeeds { @is_saved(version) }
  claim fails == (@status is :failed(_))

  if @is_saved(version) {
    // An edit that never reached the file has been undone.
    if @status is :failed(_) { @status = :up_to_date }
    return
  }

  @write(version) catch e {
    (reason, doubted): (Text, Version?) = match e {
      FileProblem(problem) => (problem.message, none)
      io.Error(error) =>
        ("{error.unquoted()}", if may_hold(@path, version.bench) { version } else { none })
    }

    @status.fail_save(reason, doubted)
    fail FileProblem { message: reason }
  }

  @status = :up_to_date
  @keeps_start = @keeps_start or bench_text.needs_start_line(version.bench)
  @saved = version
}

fn BenchFile.write(edit self, version: Version) {
  known = [@saved] + @status.in_doubt() + [version]
  path = copy @path
  io.update(path, wait: save_wait, contents => {
    if contents is some(bytes) and bytes != @text_for(@saved) {
      if bytes.utf8() is some(text) and @find_in(text, known) is some(index) {
        @comments = Frozen.of(@comments.reread(text, known[index]))
        @keeps_start = bench_text.has_start_line(text)
      } else {
        fail FileProblem { message: "the file was changed elsewhere" }
      }
    }

    @text_for(version).into_bytes()
  })
}

// Which of these versions a text holds. If some have the same bench, their comments may tell.
fn BenchFile.find_in(self, text: Str, versions: [Version]) -> Size? {
  bench = bench_text.parse(text) catch BadLine(_) { return none }
  versions.find_where(version => version.bench == bench and @text_for(version) == text)
    else versions.find_where(version => version.bench == bench)
}

// A file that can't be read just now might hold anything.
fn may_hold(path: Path, bench: Bench) -> Bool {
  (parse(read_text(path) else "") == bench) catch FileProblem(_) { true }
}
