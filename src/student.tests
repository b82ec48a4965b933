// A student who types at the bench and reads its screen, with an editor beside it and no terminal.
// A file of tests that uses her has to provide a FakeDisk.
import system { FakeDisk }
import extra/term_ui as ui
import extra/tui { Frame }
import ./app { App }
import ./bench { Bench }
import ./view
import ./workspace { Workspace }

with Fs, Disk, FileInfo, FileControl = FakeDisk.new()

pub const up = "\x1b[A"
pub const down = "\x1b[B"
pub const right = "\x1b[C"
pub const left = "\x1b[D"
pub const home = "\x1b[H"
pub const end = "\x1b[F"
pub const page_up = "\x1b[5~"
pub const page_down = "\x1b[6~"
pub const shift_tab = "\x1b[Z"
pub const escape = "\x1b"
pub const backspace = "\x7f"
pub const clear_line = "\x15"
pub const ctrl_c = "\x03"

pub fn paste(text: Str) -> Text { "\x1b[200~{text}\x1b[201~" }

pub const increment: Str = embed "../samples/increment.tm"
pub const palindrome: Str = embed "../samples/palindrome.tm"
pub const fates: Str = embed "../samples/fates.tm"
pub const balanced: Str = embed "../samples/balanced.tm"

pub const palindrome_goals = """
  goal $w ~w -> accept
  goal $w a ~w -> accept
  goal $w b ~w -> accept
  goal $w -> reject

  """

pub fn write_file(text: Str) { Fs.files["bench.tm"] = copy text.bytes }

pub fn read_file() -> Text { Fs.files["bench.tm"].utf8_lossy() }

pub data Student { workspace: Workspace, session: ui.Session }

pub fn Student.new(file: Str, size: (Int, Int) = (80, 24)) -> Student {
  write_file(file)
  Student.open(size)
}

// Opens the file as it is, even if it's missing.
pub fn Student.open(size: (Int, Int) = (80, 24)) -> Student {
  Student { workspace: Workspace.open("bench.tm"), session: ui.Session.new(size) }
}

pub fn Student.app(self) -> read App { @workspace.app }

pub fn Student.bench(self) -> Bench { @workspace.app.report.bench }

pub fn Student.frame(edit self) -> Frame {
  @session.render((edit provider) => with ui.View = edit provider { view.show(edit @workspace) })
}

// Spaces and line breaks are cut down to one space, so that it doesn't matter where text wraps.
pub fn squeezed(text: Str) -> Text { text.words().list().join(" ") }

// Each line is squeezed by itself.
pub fn Student.screen(edit self) -> Text {
  @frame().text().lines().map(line => squeezed(line)).join("\n")
}

// Returns the screen after these keys. No time passes.
pub fn Student.press(edit self, keys: Str) -> ignorable Text {
  @session.send_keys(keys, uses_alt: false)
  @screen()
}

// Returns the screen after this time, in which any trial has one turn. With a Clock that stands
// still, that's all it needs.
pub fn Student.wait(edit self, time: Duration = 1s) -> ignorable Text {
  @session.advance(time)
  @screen()
}

pub fn Student.highlighted(edit self) -> Text { ui.highlighted_text(@frame()).trim() }
