// Tries a bench's tapes against its goals, one tape at a time.
import ./bench { Bench }
import ./example { Example, Got, Verdict }
import ./goal { Goal }
import ./machine { Machine }
import ./outcome { Outcome, StepLimit }
import ./setup { Setup }
import ./tape_set { TapeSet }

// The most failing tapes that are listed, and the most undecided ones.
const max_listed = 100

// All of a bench that a trial depends on.
pub data Plan { machine: Machine, step_limit: StepLimit, goals: List<Goal>, tapes: TapeSet }

// Without goals or tapes, there's nothing to try.
pub fn Plan.of(bench: Bench) -> Plan? {
  tapes = try bench.tapes
  if bench.goals.is_empty() { return none }
  Plan { machine: bench.machine, step_limit: bench.step_limit, goals: bench.goals, tapes }
}

// How the tape with this number did against the goal that decided it. The whole outcome isn't kept,
// since its tape may have a million cells.
pub data Finding {
  number: Size,
  goal: Size,
  example: Example,
  verdict: Verdict,
  got: Got,
  steps: Size,
}

// Returns none if the tape fits no goal.
fn Plan.judge(self, number: Size) -> Finding? {
  claim (result is none) == every goal in @goals { goal.example_for(@tapes.tape(number)) is none }

  // The first goal that fits decides.
  claim if result is some(finding) {
    finding.number == number
      and finding.goal < @goals.size
      and @goals[finding.goal].example_for(@tapes.tape(number)) == finding.example
      and every earlier in 0..finding.goal {
        @goals[earlier].example_for(@tapes.tape(number)) is none
      }
  }

  // **As an example.** It's run and judged by the functions that a report uses.
  claim if result is some(finding) {
    finding.verdict == finding.example.verdict(
      Outcome.of(Setup { machine: @machine, input: finding.example.input }, @step_limit)
    )
  }

  tape = @tapes.tape(number)
  for index, goal in @goals {
    example = goal.example_for(tape) else continue
    outcome = Outcome.of(Setup { machine: @machine, input: example.input }, @step_limit)
    return Finding {
      number,
      goal: index,
      verdict: example.verdict(outcome),
      got: example.got(outcome),
      steps: outcome.steps,
      example,
    }
  }

  none
}

pub type Trial {
  pub readonly plan: Frozen<Plan>,
  pub readonly total: Size,
  pub readonly tried: Size = 0,
  pub readonly passed: Size = 0,
  pub readonly failed: Size = 0,
  pub readonly undecided: Size = 0,
  pub readonly skipped: Size = 0,
  // How many tapes each goal has decided.
  pub readonly by_goal: List<Size>,
  // The first failures, and then the first undecided tapes.
  pub readonly listed: List<Frozen<Finding>> = [],
}
  claim @plan.tapes.count() == @total and @tried <= @total

  // **Counted once.** Each count is of just the tapes so far that had that verdict.
  claim @passed + @failed + @undecided + @skipped == @tried
  claim @passed == @plan.numbers_with(:passed, @tried).size
  claim @failed == @plan.numbers_with(:failed, @tried).size
  claim @undecided == @plan.numbers_with(:undecided, @tried).size
  claim @by_goal.size == @plan.goals.size
  claim every goal, count in @by_goal {
    count == range_list(0, @tried).count(number => @plan.goal_of(number) == goal)
  }

  // **The first there are.** No failure is passed over for a later one.
  claim @listed.map(finding => finding.number)
    == @plan.numbers_with(:failed, @tried).first_items(max_listed)
      + @plan.numbers_with(:undecided, @tried).first_items(max_listed)
  claim every finding in @listed { @plan.judge(finding.number) == finding.value }

fn Plan.verdict_of(self, number: Size) -> Verdict? { @judge(number)?.verdict }

fn Plan.goal_of(self, number: Size) -> Size? { @judge(number)?.goal }

// Those of the first `count` tapes that get this verdict, in order.
spec fn Plan.numbers_with(self, verdict: Verdict, count: Size) -> [Int] {
  range_list(0, count).filter(number => @verdict_of(number) == verdict)
}

pub spec fn is_trial_of(trial: Trial?, bench: Bench) -> Bool {
  plan = trial?.plan else return bench.goals.is_empty() or bench.tapes is none
  plan.machine == bench.machine
    and plan.step_limit == bench.step_limit
    and plan.goals == bench.goals
    and plan.tapes == bench.tapes
    and not bench.goals.is_empty()
}

pub fn Trial.of(bench: Bench) -> Trial? {
  claim is_trial_of(result, bench)

  plan = try Plan.of(bench)
  total = plan.tapes.count() else panic("too many tapes are refused when they're read")
  Trial { by_goal: List.filled(plan.goals.size, 0), plan: Frozen.of(plan), total }
}

pub fn Trial.is_done(self) -> Bool { @tried == @total }

pub fn Trial.try_next(edit self) {
  require not @is_done()

  claim @tried == old @tried + 1 and @plan == old @plan

  found = @plan.judge(@tried)
  @tried += 1
  finding = found else {
    @skipped += 1
    return
  }

  @by_goal[finding.goal] += 1
  match finding.verdict {
    :passed => @passed += 1
    :failed => {
      if @failed < max_listed { @listed.insert(@failed, Frozen.of(finding)) }
      @failed += 1
    }
    :undecided => {
      if @undecided < max_listed { @listed.push(Frozen.of(finding)) }
      @undecided += 1
    }
  }
}
