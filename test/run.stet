// Types into the built program, PROGRAM, on a terminal of its own, and checks what it draws.
import exec
import io
import net
import settings
import tasks
import extra/tui

const down = "\x1b[B"
const home = "\x1b[H"
const end = "\x1b[F"
const escape = "\x1b"
const clear_line = "\x15"

// Plays the program's output on `screen`, which is a terminal emulator, until that shows `text`.
fn wait_for(terminal: net.Conn, edit screen: tui.Pane, text: Str) {
  while not screen.frame(0).text().contains(text) {
    output = tasks.limit_waits(60s, () => terminal.next()) catch _ { none }
    _ = screen.push(output else panic("it didn't show {text}, but {screen.frame(0).text()}"))
  }
}

// Opens bench.tm. For each turn, it types the keys and waits for the text.
fn start(turns: [(Str, Str)], columns: tui.Dimension, rows: tui.Dimension) -> exec.Child {
  program = settings.program("PROGRAM") else panic("PROGRAM isn't set")
  options = exec.Start {
    input: :terminal,
    output: :terminal,
    rows,
    columns,
    input_permit: exec.any_input(),
  }

  :started(child) = exec.start("{program} bench.tm", options) else panic("it didn't start")
  terminal = Exec.stream(child, :input) else panic("it has no terminal")
  var screen = tui.Pane.new(columns, rows, 0)
  for (keys, text) in turns {
    terminal.add(keys.bytes)
    wait_for(terminal, edit screen, text)
  }

  child
}

// Takes those turns, and then quits.
fn session(turns: [(Str, Str)], columns: tui.Dimension = 80, rows: tui.Dimension = 24) {
  child = start(turns, columns, rows)
  terminal = Exec.stream(child, :input) else panic("it has no terminal")
  terminal.add("q".bytes)

  // Read to the end, since it can't end while the terminal's buffer is full.
  while tasks.limit_waits(10s, () => terminal.next()) is not none {}
  if not exec.wait_for_end(child) is :exited(0) { panic("it didn't end cleanly") }
}

fn write_a_machine_and_come_back() {
  session([
    ("", "none yet"),
    ("\ta_ -> halt 1\r", "0 of 1 pass"),
    ("\r", "Missing rule: start _"),
    ("e1 S halt\r", "✓ pass"),
  ])
  session([("", "1 of 1 pass")])
}

// One example takes every step of the highest limit, and the other would need one more.
fn take_a_million_steps() {
  ones = "1".repeat(999_999)
  io.save(
    "bench.tm",
    """
      limit 1000000
      rule a 1 -> 1 R a
      rule a _ -> _ S halt
      example {ones} -> halt {ones}
      example {ones}1 -> halt
      """,
  )
  session([
    ("", "? undecided"),
    ("", "1 of 2 pass"),
    ("\t\r", "Step 1,000,000 of 1,000,000, head at cell 999999"),
    (home, "Step 0 of 1,000,000, head at cell 0"),
  ])
}

fn delete_in_a_short_window() {
  io.save("bench.tm", "rule a 1 -> 1 R a\nrule a 0 -> 0 S halt\nexample 1 -> halt\n")
  session([("\t", "stuck at a _"), ("\t\t", "a 0 -> 0 S halt"), ("d", "Unused rules: 0")], 60, 10)
}

// The first goal is the slowest kind to fit, and gets the longest tapes. The others get as many
// tapes as the bench allows of two symbols.
fn try_many_tapes() {
  io.save(
    "bench.tm",
    """
      rule s a -> a S accept
      rule s b -> b S reject
      rule s _ -> _ S accept
      goal $a $b $c $d x -> halt
      goal a^n b^n -> accept
      """,
  )
  session([
    ("", "Table"),
    ("ga$w -> reject\rta 20\r", "Tried 21 tapes: 1 pass, 20 fail, 0 undecided, 0 skipped"),
    ("\t\r", "✗ fail: a -> reject"),
  ])
  session([
    ("", "0 of 1 pass"),
    (
      "gdt{clear_line}ab 15\r",
      "Tried 65,535 tapes: 32,775 pass, 32,760 fail, 0 undecided, 0 skipped",
    ),
  ])
}

// Half of the tapes take a million steps each, so this trial would last for half an hour.
fn work_during_a_long_trial() {
  io.save(
    "bench.tm",
    """
      limit 1000000
      rule choose c -> 0 S count
      rule count 0 -> 1 R return
      rule count 1 -> 0 L count
      rule count _ -> 1 R return
      rule return 0 -> 0 R return
      rule return c -> 0 R return
      rule return _ -> _ L count
      goal $w -> endless
      tapes c0 15
      """,
  )
  session([
    ("", "Table"),
    ("g", "? undecided"),
    ("\t", "enter open"),
    ("{end}\r", "Step 1,000,000 of 1,000,000"),
    (escape, "Trying: "),
    (escape, "0 of 1 pass"),
    ("g", "Trying: "),
  ])
}

// One comment is a million symbols long, and each of 20,000 examples has its own.
fn keep_many_comments() {
  var file = "#{"#".repeat(1_000_000)}\nstart a\nlimit 10000\n\nrule a 1 -> 1 S halt\n\n"
  for number in 0..20_000 { file.add("# case {number}\nexample 1 -> halt\n") }
  io.save("bench.tm", file)
  session([("", "Table"), ("l{clear_line}5\r", "limit 5"), ("\td", "of 19999"), ("ru", "of 20000")])
  if io.read_text("bench.tm") != file.replace("limit 10000", "limit 5") {
    panic("the save changed more than the limit")
  }
}

// After the edit, every example runs to the limit, which takes several seconds in all. The program
// is killed soon after the signal, so that a fast computer can't finish them in time either.
fn stop_during_a_slow_rerun() {
  var file = """
    start right
    limit 1000000
    rule right 0 -> 0 R right
    rule right 1 -> 1 R right
    rule right _ -> _ L carry
    rule carry 0 -> 1 S halt
    rule carry 1 -> 0 L carry
    rule carry _ -> 1 S right

    """
  for number in 0..200 {
    file.add("example {number.to_radix(2, 1)} -> halt {(number + 1).to_radix(2, 1)}\n")
  }

  for is_hangup in [false, true] {
    io.save("bench.tm", file)
    (open_rule, new_rule) = ("{down}\r", "{clear_line}carry 0 -> 1 S right\r")
    turns: List<(Str, Str)> = [("", "193 of 200 pass"), (open_rule, "Rule: "), (new_rule, "")]
    child = start(turns, 80, 24)
    _ = tasks.sleep(1s)
    _ = exec.stop(child, if is_hangup { :hup } else { :term }, 1s)
    if not io.read_text("bench.tm").contains("rule carry 0 -> 1 S right") {
      panic("the edit was lost")
    }
  }
}

fn main() {
  write_a_machine_and_come_back()
  take_a_million_steps()
  delete_in_a_short_window()
  try_many_tapes()
  work_during_a_long_trial()
  keep_many_comments()
  stop_during_a_slow_rerun()
}
