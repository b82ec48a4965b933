// Answers for the student's work. All of it ends up in the file, or else is handed back to be
// printed.
import ./app { Saving }
import ./bench { Bench }
import ./bench_file { BenchFile, FileProblem }
import ./extras { Extras }
import ./version { Version }

pub type Saver { file: BenchFile, set_aside: List<SetAside> = [] }

// A bench that a reload replaced before it was saved, until it's back on the screen.
data SetAside { version: Frozen<Version>, home: Home }

// The file whose comments are printed with it.
type Home =
  | present_file
  | lost_file(Extras)  // Another has taken its place.

// A reason why some work isn't in the file.
pub type Risk = set_aside | file_missing | save_failed(Text)

pub data Unsaved { text: Text, reason: Text }

pub fn Saver.new(take file: BenchFile) -> Saver { Saver { file } }

// The work is safe if there are none.
pub fn Saver.risks(self) -> List<Risk> {
  var risks = List<Risk>()
  if not @set_aside.is_empty() { risks.push(:set_aside) }
  if @file.status.is_missing() { risks.push(:file_missing) }
  if @file.status is :failed(save) { risks.push(:save_failed(save.reason)) }
  risks
}

pub fn Saver.should_retry(self) -> Bool { @file.status is :failed(_) }

// If it fails, that's one of the risks.
pub fn Saver.try_to_save(edit self, shown: Version) {
  @file.save(shown) catch FileProblem(_) {}
  @take_back(shown.bench)
}

pub Saver is Saving {
  fn save(edit self, version: Version) -> Saving.save {
    claim BenchFile.save(_, version) called

    @try_to_save(version)
    :ok
  }
}

// Returns the version that's to replace the one that's shown, or none if there's no file.
pub fn Saver.reload(edit self, shown: Frozen<Version>) -> Version? {
  was_saved = @file.is_saved(shown.value)
  home: Home = if @file.status.is_missing() { :lost_file(@file.extras) } else { :present_file }
  if not @file.reload(shown.value) { return none }
  if not was_saved { @set_aside.push(SetAside { version: shown, home }) }
  loaded = copy @file.saved
  @take_back(loaded.bench)
  loaded
}

fn Saver.take_back(edit self, shown: Bench) {
  @set_aside.retain(work => work.version.bench != shown)
}

// Has a last try at saving, on quitting, and returns whatever still isn't in the file.
pub fn Saver.finish(edit self, shown: Version) -> List<Unsaved> {
  var unsaved = List<Unsaved>()
  if @last_try(shown) is some(reason) {
    unsaved.push(Unsaved { text: @file.extras.text_for(shown), reason })
  }

  for work in @set_aside {
    extras = if work.home is :lost_file(lost) { lost } else { @file.extras }
    unsaved.push(Unsaved {
      text: extras.text_for(work.version.value),
      reason: "a reload replaced it",
    })
  }

  unsaved
}

// Returns why it isn't saved. A file that's missing is only written again for an edit.
fn Saver.last_try(edit self, shown: Version) -> Text? {
  if @file.status is :missing { return "the file is missing" }
  @file.save(shown) catch problem { return problem.message }
  none
}
