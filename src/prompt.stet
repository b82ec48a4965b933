// A line that the student is typing, and what it's for.
import ./bench { Bench }
import ./machine { Slot }
import ./notation

// A rule, an example or a goal that's new has no place yet.
pub type Topic = rule(Slot?) | example(Size?) | goal(Size?) | tapes | step_limit

pub data Prompt { topic: Topic, text: Text, mistake: Text = "" }

// The line starts out as what's there now.
pub fn Prompt.new(take topic: Topic, bench: Bench) -> Prompt {
  text: Text = match topic {
    :rule(some(slot)) => match bench.machine.find(slot) {
      some(index) => notation.rule_text(bench.machine.rules[index])
      none => "{notation.slot_text(slot)} -> "
    }
    :example(some(index)) => notation.example_text(bench.examples[index])
    :goal(some(index)) => notation.goal_text(bench.goals[index])
    :rule(none) | :example(none) | :goal(none) => ""
    :tapes => bench.tapes.map(tapes => notation.tape_set_text(tapes)) else ""
    :step_limit => "{bench.step_limit}"
  }

  Prompt { topic, text }
}

pub table title(topic: Topic) -> Str {
  :rule(_)    => "Rule: STATE READ -> WRITE MOVE NEXT"
  :example(_) => "Example: TAPE -> RESULT"
  :goal(_)    => "Goal: PATTERN -> RESULT"
  :tapes      => "Tapes: SYMBOLS LENGTH"
  :step_limit => "Step limit"
}

pub fn hint(topic: Topic) -> Str {
  match topic {
    :rule(_) => """
      As in: carry 1 -> 0 L carry. A blank is _, and a move is L, R or S.
      To stop the machine, make NEXT accept, reject or halt.
      """
    :example(_) => """
      As in: abba -> accept. RESULT is accept, reject, halt or endless.
      To check the final tape too: 1011 -> halt 1100. An empty tape is _.
      """
    :goal(_) => """
      As in: a^n b^n -> accept, or with a final tape: $w 0 -> halt $w 1.
      a^n is a, n times. $w is any word, and ~w is that word backwards.
      """
    :tapes => "As in: ab 8, for every tape of 0 to 8 of the symbols a and b."
    :step_limit => "A run that's still going after this many steps is undecided."
  }
}
