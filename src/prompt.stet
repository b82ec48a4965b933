// A line that the student is typing, and what it's for.
import ./bench { Bench }
import ./notation
import ./report { Slot }

// A rule or an example that's new has no place yet.
pub type Topic = rule(Slot?) | example(Size?) | step_limit

pub data Prompt { topic: Topic, text: Text, mistake: Text = "" }

// The line starts out as what's there now.
pub fn Prompt.new(take topic: Topic, bench: Bench) -> Prompt {
  text: Text = match topic {
    :rule(some(slot)) => match bench.machine.find(slot.state, slot.symbol) {
      some(index) => notation.rule_text(bench.machine.rules[index])
      none => "{slot.state} {slot.symbol} -> "
    }
    :example(some(index)) => notation.example_text(bench.examples[index])
    :rule(none) | :example(none) => ""
    :step_limit => "{bench.step_limit}"
  }

  Prompt { topic, text }
}

pub table title(topic: Topic) -> Str {
  :rule(_)    => "Rule: STATE READ -> WRITE MOVE NEXT"
  :example(_) => "Example: TAPE -> RESULT"
  :step_limit => "Step limit"
}

pub fn hint(topic: Topic) -> Str {
  match topic {
    :rule(_) => """
      As in: carry 1 -> 0 L carry. A blank is _, and a move is L, R or S.
      To stop the machine, make NEXT accept, reject or halt.
      """
    :example(_) => """
      As in: abba -> accept. RESULT is accept, reject, halt or endless.
      To check the final tape too: 1011 -> halt 1100. An empty tape is _.
      """
    :step_limit => "A run that's still going after this many steps is undecided."
  }
}
