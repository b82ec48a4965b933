// The file that keeps a bench. An editor, or another run of this program, may change it at any
// time.
import io
import ./bench { Bench }
import ./bench_text { BadLine }
import ./extras { Extras }
import ./version { Version }

// The screen is frozen while a save waits for its turn.
const save_wait = 2s

pub data FileProblem { message: Text }

// How the file stands with the last version that was loaded or given to `save`.
pub type Status =
  | unneeded  // There has been no file and no edit.
  | up_to_date
  | missing  // A reload found no file, and there has been no edit since.
  | failed(FailedSave)

pub data FailedSave {
  reason: Text,
  // A save can fail after it has replaced the file, so the file may hold one of these versions.
  in_doubt: List<Version>,
  // A reload found no file, and nothing has been saved or loaded since.
  is_missing: Bool,
}

pub fn Status.is_missing(self) -> Bool {
  match self {
    :unneeded | :up_to_date => false
    :missing => true
    :failed(save) => save.is_missing
  }
}

fn Status.in_doubt(self) -> [Version] {
  :failed(save) = self else return []
  save.in_doubt
}

fn Status.lose_file(edit self) {
  match edit self {
    :unneeded | :missing => {}
    :up_to_date => self = :missing
    :failed(save) => save.is_missing = true
  }
}

fn Status.fail_save(edit self, reason: Str, doubted: Version?) {
  var in_doubt = copy @in_doubt()
  if doubted is some(version) { in_doubt.push_unique(version) }
  self = :failed(FailedSave { reason, in_doubt, is_missing: @is_missing() })
}

pub type BenchFile {
  path: Path,
  pub readonly status: Status,
  // What the file held when it was last read or written.
  pub readonly saved: Version,
  // These are kept as an editor last left them, so that undoing a deletion puts the line back
  // beside its comment.
  pub readonly extras: Extras,
}

// A missing file counts as a new bench, and isn't created until there's something to save.
pub fn BenchFile.open(take path: Path) -> BenchFile {
  found = read_text(path)
  text = found else bench_text.format(Bench.new())
  saved = Version.new(parse(text))
  BenchFile {
    path,
    status: if found is none { :unneeded } else { :up_to_date },
    extras: Extras.of(text, saved),
    saved,
  }
}

// Returns none if the file is missing.
fn read_text(path: Path) -> Text? {
  io.read_text(path) catch e {
    if e.reason is not :missing { fail FileProblem { message: "{e.unquoted()}" } }
    return none
  }
}

fn parse(text: Str) -> Bench {
  bench_text.parse(text) catch bad {
    fail FileProblem { message: "line {bad.number}: {bad.message}" }
  }
}

// Returns false if there's no file, and then keeps what was last seen of it. If the file has the
// bench that's `shown`, that's the version that's saved.
pub fn BenchFile.reload(edit self, shown: Version) -> Bool {
  text = read_text(@path) else {
    @status.lose_file()
    return false
  }

  bench = parse(text)
  versions = @versions_with(bench, shown)

  // A bench that isn't known is one that an editor has made from what was saved.
  origin = if shown.bench == bench { shown } else { versions.first() else @saved }

  // Undo can bring back the lines of edits that the file never had.
  earlier = origin.keeping_places_of(shown)
  if not versions.is_empty() {
    @saved = earlier
    @extras = @extras.reread(text, @saved)
  } else {
    @saved = earlier.rewritten(bench)
    @extras = Extras.of(text, @saved)
  }

  @status = :up_to_date
  true
}

// The versions that the file could be, if it has this bench, oldest first. With none, it was
// changed elsewhere. There can be several, since two lines that are alike may have been swapped.
fn BenchFile.versions_with(self, bench: Bench, newest: Version) -> List<Version> {
  var versions = [@saved] + @status.in_doubt() + [newest]
  versions.retain(version => version.bench == bench)
  versions
}

pub fn BenchFile.is_saved(self, version: Version) -> Bool {
  version.has_same_lines(@saved) and @status.in_doubt().is_empty() and not @status.is_missing()
}

// Refuses to replace a bench that this program hasn't seen, and keeps the file's comments. A
// failure stays in `status` until the next save or load.
pub fn BenchFile.save(edit self, version: Version) {
  claim @saved.bench == if succeeds { version.bench } else { old @saved.bench }
  claim if succeeds { @is_saved(version) }
  claim fails == (@status is :failed(_))

  if @is_saved(version) {
    // An edit that never reached the file has been undone.
    if @status is :failed(_) { @status = :up_to_date }
    return
  }

  @write(version) catch e {
    (reason, doubted): (Text, Version?) = match e {
      FileProblem(problem) => (problem.message, none)
      io.Error(error) =>
        ("{error.unquoted()}", if may_hold(@path, version.bench) { version } else { none })
    }

    @status.fail_save(reason, doubted)
    fail FileProblem { message: reason }
  }

  @status = :up_to_date
  @extras.note_save(version.bench)
  @saved = version
}

fn BenchFile.write(edit self, version: Version) {
  path = copy @path
  io.update(path, wait: save_wait, contents => {
    if contents is some(bytes) and bytes != @extras.text_for(@saved) {
      @extras = @extras_in(bytes, version)
        else fail FileProblem { message: "the file was changed elsewhere" }
    }

    @extras.text_for(version).into_bytes()
  })
}

// Returns none unless the file holds a version that's known.
fn BenchFile.extras_in(self, file: [u8], newest: Version) -> Extras? {
  text = try file.utf8()
  bench = bench_text.parse(text) catch BadLine(_) { return none }
  versions = @versions_with(bench, newest)

  // If there are several, their comments may tell.
  held =
    versions.first_where(version => @extras.text_for(version) == text) else try versions.first()
  @extras.reread(text, held)
}

// A file that can't be read just now might hold anything.
fn may_hold(path: Path, bench: Bench) -> Bool {
  (parse(read_text(path) else "") == bench) catch FileProblem(_) { true }
}
