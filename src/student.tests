// A student who types at the bench and reads its screen, with no terminal.
import extra/term_ui as ui
import extra/tui { Frame }
import ./app { App, Saving }
import ./bench_text
import ./version { Version }
import ./view

pub const up = "\x1b[A"
pub const down = "\x1b[B"
pub const right = "\x1b[C"
pub const left = "\x1b[D"
pub const home = "\x1b[H"
pub const end = "\x1b[F"
pub const escape = "\x1b"
pub const clear_line = "\x15"

pub const increment: Str = embed "../samples/increment.tm"
pub const palindrome: Str = embed "../samples/palindrome.tm"
pub const fates: Str = embed "../samples/fates.tm"

pub const palindrome_goals = """
  goal $w ~w -> accept
  goal $w a ~w -> accept
  goal $w b ~w -> accept
  goal $w -> reject

  """

// She has no file.
pub data Unsaved {}

pub Unsaved is Saving {
  fn save(self, _version: Version) -> Saving.save { :ok }
}

pub data Student { app: App, session: ui.Session }

pub fn Student.new(file: Str) -> Student {
  Student { app: App.new(bench_text.parse(file)), session: ui.Session.new((80, 24)) }
}

pub fn Student.frame(edit self) -> Frame {
  @session.render((edit provider) => with ui.View = edit provider, Saving = Unsaved {} {
    view.show(edit @app)
  })
}

// Returns the screen after these keys, with each run of spaces cut down to one.
pub fn Student.press(edit self, keys: Str) -> ignorable Text {
  _ = @frame()
  @session.send_keys(keys, uses_alt: false)
  @frame().text().lines().map(line => line.words().list().join(" ")).join("\n")
}

// Returns the screen once the trial has had a turn. With a clock that stands still, that's all it
// needs.
pub fn Student.wait(edit self) -> ignorable Text {
  @session.advance(1s)
  @press("")
}

pub fn Student.highlighted(edit self) -> Text { ui.highlighted_text(@frame()).trim() }
