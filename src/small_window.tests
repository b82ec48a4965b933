// The overview in a small window, with any warnings below it.
import system { FakeDisk }
import extra/term_ui as ui
import extra/tui { Frame }
import ./student { clear_line, down, escape, increment, palindrome }
import ./workspace { Workspace }

with Fs, Disk, FileInfo, FileControl = FakeDisk.new()

type Window { workspace: Workspace, session: ui.Session }

fn write_file(text: Str) { Fs.files["bench.tm"] = copy text.bytes }

fn Window.open(file: Str, size: (Int, Int)) -> Window {
  write_file(file)
  Window { workspace: Workspace.open("bench.tm"), session: ui.Session.new(size) }
}

fn Window.frame(edit self) -> Frame {
  @session.render((edit provider) => with ui.View = edit provider { @workspace.show() })
}

// Spaces and line breaks are cut down to one space, so that it doesn't matter where text wraps.
fn squeezed(text: Str) -> Text { text.words().list().join(" ") }

// Returns the screen after these keys, and after the save that follows an edit.
fn Window.press(edit self, keys: Str) -> ignorable Text {
  _ = @frame()
  @session.send_keys(keys, uses_alt: false)
  _ = @frame()
  @session.advance(100ms)
  squeezed(@frame().text())
}

test "a short window shows the selected example, before and after it's opened" {
  var window = Window.open(palindrome, each((80, 12), (80, 13), (120, 10)))
  expect window.press("\t" + down.repeat(4)).contains("✗ fail aba")
  expect window.press("\r").contains("Step 15 of 15")
  expect window.press(escape).contains("✗ fail aba")
}

test "a short window shows the selected unused rule, and the table's selected row" {
  var window = Window.open(palindrome, (60, 10))
  expect window.press("\t\t\t").contains("want_a _ -> _ S accept")
  expect window.press(down).contains("want_b a -> a S reject")
  expect window.press("\t" + down.repeat(5)).contains("back a L back b L back _ R take")
}

test "a short window shows the selected missing rule" {
  var window = Window.open(increment, (120, 10))
  expect window.press("\t\t").contains("carry _ needed by 1 example")
}

test "the selected example stays beside a warning, even when the window shrinks" {
  var window = Window.open(palindrome, (80, 14))
  write_file(palindrome + "example bb -> accept\n")
  window.press("l{clear_line}500\r\t")
  for size in [(80, 14), (60, 10)] {
    window.session.resize(size)
    screen = window.press("")
    expect screen.contains("✓ pass _ accept")
    expect screen.contains("Not saved: the file was changed elsewhere")
  }
}

test "d deletes nothing in a window that's too small for the selected row" {
  var window = Window.open(palindrome, each((40, 1), (10, 24)))
  window.press(each("d", "\td", "\t\t\td"))
  expect Fs.files["bench.tm"] == palindrome
}

test "a window of 80 by 24 has all four panels" {
  var window = Window.open(palindrome, (80, 24))
  window.press("\t".repeat(each(0..4)))
  lines = window.frame().text().lines()
  for (row, title) in [(0, "Table"), (9, "Examples"), (19, "Missing"), (19, "Unused")] {
    expect lines[row].contains("╭ {title}")
  }

  expect lines[23].contains("q quit")
}
