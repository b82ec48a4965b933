// The styles and words that the screens share.
import extra/tui { Color, Style }
import ./cycle { Cycle }
import ./example { Example, Got, Verdict }
import ./notation
import ./outcome { Outcome }
import ./report { Report }
import ./tape { Symbol, Tape, blank }

pub const plain = Style {}
pub const muted = Style { dim: true }
pub const strong = Style { bold: true }
pub const good = Style { color: :green }
pub const bad = Style { color: :red }
pub const doubtful = Style { color: :yellow }

const symbol_colors: [Color; 5] = [:cyan, :yellow, :magenta, :green, :blue]

// `symbols` are all of the bench's.
pub fn symbol_color(symbol: Symbol, symbols: [Symbol]) -> Color {
  if symbol == blank { return :usual }
  index = symbols.find(symbol) else panic("a tape only holds the symbols of its bench")
  symbol_colors[index % symbol_colors.size]
}

// The number of columns that any state's name fits in.
pub fn state_width(report: Report) -> Size {
  var width: Size = "accept".size
  for state in report.states { width = max(width, tui.display_width(state)) }
  width
}

pub table verdict_style(verdict: Verdict) -> Style {
  :passed    => good
  :failed    => bad
  :undecided => doubtful
}

pub table verdict_text(verdict: Verdict) -> Str {
  :passed    => "✓ pass"
  :failed    => "✗ fail"
  :undecided => "? undecided"
}

// How a run ended, in a form that's easy to compare with what the example expects.
pub fn got_text(got: Got) -> Text {
  match got {
    :stopped(stop, some(tape)) => "{stop.name} {notation.tape_text(tape)}"
    :stopped(stop, none) => "{stop.name}"
    :stuck(slot) => "stuck at {notation.slot_text(slot)}"
    :endless(cycle) => if cycle.shift == 0 { "endless: repeats" } else { "endless: marches" }
    :undecided => "step limit reached"
  }
}

// How a run ended, in full sentences.
pub fn explanation(example: Example, outcome: Outcome) -> Text {
  steps = outcome.steps.with_noun("step", "steps")
  match outcome.ending {
    :stopped(stop) =>
      "It stopped in {stop.name} after {steps}.{tape_difference(example, outcome.tape)}"
    :stuck => "It got stuck after {steps}: there's no rule for {outcome.state} reading {outcome.tape.under_head}."
    :endless(cycle) => "It never stops: {cycle_text(cycle)}."
    :undecided => "It was still going at the limit of {steps}. It may or may not stop."
  }
}

fn tape_difference(example: Example, tape: Tape) -> Text {
  :stops(_, some(symbols)) = example.expected else return ""
  (expected, found) = (Tape.new(symbols).contents(), tape.contents())
  for index in 0..max(expected.size, found.size) {
    (wanted, got) = (expected.get(index) else blank, found.get(index) else blank)
    if got != wanted {
      return " Symbol {index + 1} of its final tape is {got}, not {wanted}."
    }
  }

  ""
}

fn cycle_text(cycle: Cycle) -> Text {
  (since, until) = (cycle.since.with_commas(), cycle.until.with_commas())
  if cycle.shift == 0 {
    return "step {until} has the same tape, head and state as step {since}"
  }

  cells = cycle.shift.abs().with_noun("cell", "cells")
  side = if cycle.shift > 0 { "right" } else { "left" }
  "it marches off over blank tape, repeating what it did from step {since} to step {until}, {cells} further {side} each time"
}

// The first of `room` items to show out of `count`, so that the one at `focus` is near the middle.
pub fn first_shown(focus: Int, count: Int, room: Int) -> Int {
  (focus - room / 2).clamp(0, max(count - room, 0))
}
