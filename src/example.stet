// An example tape, and whether a run on it ended as the student expected.
import ./cycle { Cycle }
import ./machine { Slot, Stop }
import ./outcome { Outcome }
import ./tape { Symbol, Tape }

pub type Expectation =
  | stops(Stop, List<Symbol>?)  // The final state, and the final tape if that matters.
  | endless

pub data Example { input: List<Symbol>, expected: Expectation }

pub type Verdict = passed | failed | undecided

// How a run ended, with only what's needed to compare it with what the example expects.
pub type Got =
  | stopped(Stop, List<Symbol>?)  // It has the final tape if that matters.
  | stuck(Slot)
  | endless(Cycle)
  | undecided

pub fn Example.got(self, outcome: Outcome) -> Got {
  match outcome.ending {
    :stopped(stop) if @expected is :stops(_, some(_)) => :stopped(stop, outcome.tape.contents())
    :stopped(stop) => :stopped(stop, none)
    :stuck => :stuck(Slot { state: outcome.state, symbol: outcome.tape.under_head })
    :endless(cycle) => :endless(cycle)
    :undecided => :undecided
  }
}

// Final tapes are compared without the blanks around them, wherever they are and wherever the head
// is.
pub fn Example.verdict(self, outcome: Outcome) -> Verdict {
  claim (result == :undecided) == (outcome.ending == :undecided)
  claim (result == :passed) == match @expected {
    :endless => outcome.ending is :endless(_)
    :stops(stop, none) => outcome.ending == :stopped(stop)
    :stops(stop, some(symbols)) =>
      outcome.ending == :stopped(stop) and outcome.tape.contents() == Tape.new(symbols).contents()
  }

  // A forgotten rule never looks like a success.
  claim if outcome.ending == :stuck { result == :failed }

  is_met = match outcome.ending {
    :undecided => return :undecided
    :stuck => false
    :endless(_) => @expected is :endless
    :stopped(stop) => @expected.allows(stop, outcome.tape)
  }

  if is_met { :passed } else { :failed }
}

fn Expectation.allows(self, stop: Stop, tape: Tape) -> Bool {
  :stops(wanted_stop, wanted_tape) = self else return false
  if wanted_tape is some(symbols) and Tape.new(symbols).contents() != tape.contents() {
    return false
  }

  stop == wanted_stop
}
