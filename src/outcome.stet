// Runs a machine until its fate is known, or it reaches the step limit.
import ./cycle { Cycle, Time, goes_on_forever, has_lap_by }
import ./machine { State, Stop, is_final }
import ./run { Run }
import ./setup { Setup, stays_stopped }
import ./tape { Tape }

// Every example is run again after each edit of the machine, while the screen waits.
pub const max_step_limit = 1_000_000

pub type StepLimit = Int where 1 <= it <= max_step_limit

pub type Ending =
  | stopped(Stop)
  | stuck  // The table has no rule for its state and symbol.
  | endless(Cycle)
  | undecided

// `state` and `tape` are the last ones, and `used_rules` has the index of each rule that was
// applied.
pub data Outcome { ending: Ending, steps: Size, state: State, tape: Tape, used_rules: Set<Size> }

// Whether the outcome tells the truth about this machine and input.
pub spec fn Outcome.is_true_of(self, setup: Setup, limit: Int) -> Bool {
  has_stopped = setup.rule_after(@steps) is none
  is_ending_true = match @ending {
    :stopped(stop) => has_stopped and @state == stop.name
    :stuck => has_stopped and not is_final(@state)
    :endless(lap) => goes_on_forever(setup, lap) and @steps == lap.until
    :undecided => not has_stopped and @steps == limit and not has_lap_by(setup, limit)
  }

  is_ending_true
    and @steps <= limit
    and setup.reaches(@steps, @state, @tape)
    and every step in 0..@steps {
      setup.rule_after(step) is some(index) and @used_rules.has(index)
    }
    and every index in @used_rules {
      any step in 0..@steps { setup.rule_after(step) == some(index) }
    }
}

// Whether the machine would apply no other rule, however long it was left to run.
pub spec fn Outcome.has_every_rule_of(self, setup: Setup) -> Bool {
  every time: Time {
    if time.steps >= 0 and setup.rule_after(time.steps) is some(index) { @used_rules.has(index) }
  }
}

pub fn Outcome.of(take setup: Setup, limit: StepLimit) -> Outcome {
  claim terminates
  claim result.is_true_of(setup, limit)

  // A machine that stops, however late, is never called endless.
  claim if result.ending is :endless(_) {
    every time: Time {
      time.steps < 0 or not is_final(setup.state_after(time.steps))
    }
  }

  // An endless run is cut off before it has taken twice the steps that it needed.
  claim if result.ending is :endless(_) { not has_lap_by(setup, result.steps / 2) }

  // Unless the run is undecided, a rule that it didn't use is one that it never would.
  claim result.ending is :undecided or result.has_every_rule_of(setup)

  spec given = setup
  var run = Run.new(setup)
  ending = run_to_end(edit run, limit)
  outcome = Outcome {
    ending,
    steps: run.steps(),
    state: run.state(),
    tape: run.tape,
    used_rules: Set.of(run.history),
  }

  proof no_rule_is_left_out(outcome, given, limit)
  outcome
}

// A search for a cycle rewinds the whole run, so the run doubles in length between searches. None
// is missed that way, since a machine that has entered a cycle is still in it at every later step.
fn run_to_end(edit run: Run, limit: StepLimit) -> Ending {
  proved require run.steps() == 0

  loop {
    // The last search found nothing, and the next is at most twice as far on.
    invariant not has_lap_by(run.setup, run.steps())
    decreases limit - run.steps()

    run.seek(min(2 * run.steps() + 1, limit))
    if run.active_rule() is none {
      return :stopped(Stop.from_name(run.state()) else return :stuck)
    }

    if cycle.find(run) is some(lap) { return :endless(lap) }
    if run.steps() == limit { return :undecided }
  }
}

proof fn no_rule_is_left_out(outcome: Outcome, setup: Setup, limit: Int) {
  require outcome.is_true_of(setup, limit)

  claim outcome.ending is :undecided or outcome.has_every_rule_of(setup)

  if outcome.ending is :undecided { return }
  prove every time: Time {
    if time.steps >= 0 and setup.rule_after(time.steps) is some(index) {
      outcome.used_rules.has(index)
    }
  } by {
    no_new_rule_applies(outcome, setup, limit, time.steps)
  }
}

// By induction on the steps: a machine that has stopped stays stopped, and an endless one applies
// the rule that it did a lap ago.
proof fn no_new_rule_applies(outcome: Outcome, setup: Setup, limit: Int, steps: Int) {
  require outcome.is_true_of(setup, limit) and outcome.ending is not :undecided and steps >= 0
  decreases steps

  claim if setup.rule_after(steps) is some(index) { outcome.used_rules.has(index) }

  if steps < outcome.steps { return }
  if outcome.ending is :endless(lap) {
    no_new_rule_applies(outcome, setup, limit, steps - (lap.until - lap.since))
  } else {
    stays_stopped(setup, outcome.steps, steps)
  }
}
