// turing FILE
//
// A test bench for the Turing machine and the example tapes in FILE.
import cli
import io
import screen_io { ScreenIo }
import system
import terminal
import extra/term_ui as ui
import ./view
import ./workspace { Workspace }

// Tests a Turing machine on example tapes. Both are kept in FILE, which needn't exist yet.
data Options { file: cli.File }

Options is cli.Cli { file as "FILE" }

// How long the program has to finish after a signal such as SIGTERM.
const time_to_stop = 5s

// Takes over the terminal, runs the view until it ends, and then puts the terminal back.
// Returns the exit code.
fn run_on_screen(edit workspace: Workspace) -> u8 {
  (ending, received) = terminal.full_screen(time_to_stop, screen => with ScreenIo = screen.io() {
    ui.run(edit workspace, (edit draft, edit provider) => with ui.View = edit provider {
      view.show(edit draft)
    })
  })

  // If a signal stopped the program, it exits by that signal once main has returned.
  if received is some(signal) { Signals.exit_with_signal(signal) }
  match ending {
    :quit => 0
    :interrupted => 130  // as a shell reports Ctrl-C
  }
}

// Returns false if some work had to be printed.
fn save_or_print(edit workspace: Workspace) -> Bool {
  // The save comes first, since printing can end the program if the terminal has gone.
  unsaved = workspace.close()
  for work in unsaved { print_unsaved(work.text, work.reason) }
  unsaved.is_empty()
}

fn print_unsaved(file: Str, reason: Str) {
  // A comment may hold anything, even an escape that would clear the work off the screen.
  shown = file.char_list().map(char => {
    if char.is_unsafe_to_print() and char is not '\n' | '\t' { '\u{fffd}' } else { char }
  })

  Console.print(Text.from_chars(shown))
  io.print_error("turing: your bench is printed above, since it wasn't saved: {reason}")
}

fn main() -> u8 {
  options = cli.read<Options>("turing") catch e { return cli.report(e) }
  var workspace = Workspace.open(options.file.path()) catch e {
    return io.report(1, "turing: {system.unquoted_line(e.message)}")
  }

  exit_code = run_on_screen(edit workspace) catch e {
    io.report(1, "turing: can't use the terminal: {e}")
  }

  // The work is saved however the screen ended, even if the terminal failed.
  if save_or_print(edit workspace) { exit_code } else { 1 }
}
