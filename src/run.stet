// A machine that's running on a tape, and can step either way.
import ./setup { Setup }
import ./tape { Tape, opposite }

// `history` has the index of the rule that each step applied. That's enough to undo the step, since
// a rule says what it read.
pub type Run {
  pub readonly setup: Setup,
  pub readonly tape: Tape,
  pub readonly history: List<Size>,
}
  claim every index in @history { index < @setup.machine.rules.size }

  // **Faithful steps.** Each step applied the rule that the table gives.
  claim every step, index in @history { @setup.rule_after(step) == some(index) }

  // **Exact rewinding.** The tape, the head and the state depend only on the number of the step,
  // and not on how the run was wound there.
  claim @setup.reaches(@history.size, last_state(@setup, @history), @tape)

fn last_state(setup: Setup, history: [Size]) -> Str {
  require if history.last() is some(last) { last < setup.machine.rules.size }

  index = history.last() else return setup.machine.start
  setup.machine.rules[index].next
}

pub fn Run.new(take setup: Setup) -> Run {
  claim result.setup == setup and result.steps() == 0

  Run { tape: Tape.new(setup.input), setup, history: [] }
}

pub fn Run.steps(self) -> Size { @history.size }

pub fn Run.state(self) -> Str { last_state(@setup, @history) }

// The index of the rule that the next step will apply.
pub fn Run.active_rule(self) -> Size? {
  claim result == @setup.rule_after(@steps())

  @setup.machine.rule_for(@state(), @tape.under_head)
}

// Returns false if no rule applies.
pub fn Run.step_forward(edit self) -> Bool {
  claim @setup == old @setup
  claim result == (@setup.rule_after(old @history.size) is not none)
  claim @history.size == old @history.size + if result { 1 } else { 0 }

  index = @active_rule() else return false
  rule = @setup.machine.rules[index]
  @tape.write(rule.writes)
  @tape.move(rule.move)
  @history.push(index)
  true
}

// Returns false at the start of the run.
pub fn Run.step_back(edit self) -> Bool {
  claim @setup == old @setup
  claim result == (old @history.size > 0)
  claim @history.size == max(old @history.size - 1, 0)

  index = @history.pop() else return false
  rule = @setup.machine.rules[index]
  @tape.move(opposite(rule.move))
  @tape.write(rule.reads)
  true
}

// Winds the run to this step, or to where the machine stops if that comes first.
pub fn Run.seek(edit self, step: Size) {
  claim @setup == old @setup
  claim @steps() == step or (@steps() < step and @setup.rule_after(@steps()) is none)

  while @steps() > step and @step_back() {}
  while @steps() < step and @step_forward() {}
}
