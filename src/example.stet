// An example tape, and whether a run on it ended as the student expected.
import ./machine { Stop }
import ./outcome { Outcome }
import ./tape { Symbol, Tape }

pub type Expectation =
  | stops(Stop, List<Symbol>?)  // The final state, and the final tape if that matters.
  | endless

pub data Example { input: List<Symbol>, expected: Expectation }

pub type Verdict = passed | failed | undecided

// Final tapes are compared without the blanks around them, wherever they are and wherever the head
// is.
pub fn Example.verdict(self, outcome: Outcome) -> Verdict {
  claim (result == :undecided) == (outcome.ending == :undecided)
  claim (result == :passed) == match @expected {
    :endless => outcome.ending is :endless(_)
    :stops(stop, none) => outcome.ending == :stopped(stop)
    :stops(stop, some(symbols)) =>
      outcome.ending == :stopped(stop) and outcome.tape.contents() == Tape.new(symbols).contents()
  }

  // A forgotten rule never looks like a success.
  claim if outcome.ending == :stuck { result == :failed }

  is_met = match outcome.ending {
    :undecided => return :undecided
    :stuck => false
    :endless(_) => @expected is :endless
    :stopped(stop) => @expected.allows(stop, outcome.tape)
  }

  if is_met { :passed } else { :failed }
}

fn Expectation.allows(self, stop: Stop, tape: Tape) -> Bool {
  :stops(wanted_stop, wanted_tape) = self else return false
  if wanted_tape is some(symbols) and Tape.new(symbols).contents() != tape.contents() {
    return false
  }

  stop == wanted_stop
}
