// The styles and words that the screens share.
import extra/tui { Style }
import ./example { Example, Verdict }
import ./notation
import ./outcome { Outcome }

pub const plain = Style {}
pub const muted = Style { dim: true }
pub const strong = Style { bold: true }
pub const good = Style { color: :green }
pub const bad = Style { color: :red }
pub const doubtful = Style { color: :yellow }

pub table verdict_style(verdict: Verdict) -> Style {
  :passed    => good
  :failed    => bad
  :undecided => doubtful
}

pub table verdict_text(verdict: Verdict) -> Str {
  :passed    => "✓ pass"
  :failed    => "✗ fail"
  :undecided => "? undecided"
}

// How a run ended, in a form that's easy to compare with what the example expects.
pub fn result_text(example: Example, outcome: Outcome) -> Text {
  match outcome.ending {
    :stopped(stop) if example.expected is :stops(_, some(_)) =>
      "{stop.name} {notation.tape_text(outcome.tape.contents())}"
    :stopped(stop) => "{stop.name}"
    :stuck => "stuck at {outcome.state} {outcome.tape.under_head}"
    :endless(cycle) => if cycle.shift == 0 { "endless: repeats" } else { "endless: marches" }
    :undecided => "step limit reached"
  }
}

// The first of `room` items to show out of `count`, so that the one at `focus` is near the middle.
pub fn first_shown(focus: Int, count: Int, room: Int) -> Int {
  (focus - room / 2).clamp(0, max(count - room, 0))
}
