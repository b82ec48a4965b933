// What the bench finds when it runs every example.
import ./bench { Bench, stays_in_table }
import ./cycle { Time }
import ./example { Example, Verdict }
import ./machine { Machine, Slot, State, is_final }
import ./outcome { Outcome }
import ./setup { Setup, stays_stopped }
import ./tape { Symbol }

pub type Report {
  pub readonly bench: Bench,
  pub readonly states: List<State>,
  pub readonly symbols: List<Symbol>,
  pub readonly outcomes: List<Outcome>,
  pub readonly missing: List<Slot>,
  pub readonly unused: List<Size>,
}
  claim @states == @bench.states() and @symbols == @bench.symbols()

  // **Never stale.** Each outcome is true of the bench as it is now.
  claim @outcomes.size == @bench.examples.size
  claim every index, outcome in @outcomes {
    outcome.is_true_of(@bench.setup(@bench.examples[index]), @bench.step_limit)
  }

  claim every index, outcome in @outcomes {
    outcome.ending is :undecided or outcome.has_every_rule_of(@bench.setup(@bench.examples[index]))
  }

  // **Missing rules.** These are just the places in the table that are empty.
  claim every slot: Slot {
    @missing.has(slot) == (is_in_table(@bench, slot) and is_empty(@bench.machine, slot))
  }

  // Those that more examples needed come first.
  claim every index in 1..@missing.size {
    stuck_count(@outcomes, @missing[index - 1]) >= stuck_count(@outcomes, @missing[index])
  }

  // **Unused rules.** These are the indexes of just the rules that no example applied.
  claim every index: Size {
    @unused.has(index)
      == (index < @bench.machine.rules.size
        and every outcome in @outcomes { not outcome.used_rules.has(index) })
  }

  // Neither list has an entry twice, so their sizes are the numbers of such rules.
  claim @missing.all_distinct(slot => slot) and @unused.all_distinct(index => index)

  // Unless an example is undecided, it would never apply an unused rule, however long it ran.
  claim every index, outcome in @outcomes {
    outcome.ending is :undecided
      or every unused in @unused { never_applies(@bench.setup(@bench.examples[index]), unused) }
  }

// Whether no example would apply any of the unused rules, however long it ran.
pub spec fn Report.never_needs_unused(self) -> Bool {
  every example in @bench.examples {
    every unused in @unused { never_applies(@bench.setup(example), unused) }
  }
}

spec fn never_applies(setup: Setup, rule: Size) -> Bool {
  every time: Time { time.steps < 0 or setup.rule_after(time.steps) != some(rule) }
}

// This leaves out the final tape, which `Example.verdict` has a claim on.
spec fn ends_as_expected(bench: Bench, example: Example) -> Bool {
  setup = bench.setup(example)
  match example.expected {
    :endless => every time: Time { time.steps < 0 or setup.rule_after(time.steps) is not none }
    :stops(stop, _) => any steps in 0..=bench.step_limit { setup.state_after(steps) == stop.name }
  }
}

// Whether the example's run comes to this slot within the step limit, and finds no rule there.
pub spec fn needs(bench: Bench, example: Example, slot: Slot) -> Bool {
  setup = bench.setup(example)
  setup.rule_after(bench.step_limit) is none
    and setup.state_after(bench.step_limit) == slot.state
    and setup.symbol_read_after(bench.step_limit) == slot.symbol
    and not is_final(slot.state)
}

spec fn is_in_table(bench: Bench, slot: Slot) -> Bool {
  bench.names_state(slot.state) and not is_final(slot.state) and bench.names_symbol(slot.symbol)
}

spec fn is_empty(machine: Machine, slot: Slot) -> Bool {
  every rule in machine.rules { rule.state != slot.state or rule.reads != slot.symbol }
}

pub fn Report.of(take bench: Bench) -> Report {
  claim result.bench == bench

  outcomes = bench.examples.map(example => Outcome.of(bench.setup(example), bench.step_limit))
  Report.of_outcomes(bench, outcomes)
}

// The report on an edited bench. A run that the edit can't have changed isn't repeated, so slow
// examples don't hold up the keys of the goals' screen.
pub fn Report.revised(self, take bench: Bench) -> Report {
  claim result.bench == bench

  if bench.machine != @bench.machine or bench.step_limit != @bench.step_limit {
    return Report.of(bench)
  }

  outcomes = List.filled_by(bench.examples.size, index => {
    example = bench.examples[index]
    if @bench.examples.get(index) is some(earlier) and earlier.input == example.input {
      @outcomes[index]
    } else {
      Outcome.of(bench.setup(example), bench.step_limit)
    }
  })

  Report.of_outcomes(bench, outcomes)
}

fn Report.of_outcomes(take bench: Bench, take outcomes: List<Outcome>) -> Report {
  proved require outcomes.size == bench.examples.size
  proved require every index, outcome in outcomes {
    outcome.is_true_of(bench.setup(bench.examples[index]), bench.step_limit)
  }

  proved require every index, outcome in outcomes {
    outcome.ending is :undecided or outcome.has_every_rule_of(bench.setup(bench.examples[index]))
  }

  claim result.bench == bench

  states = bench.states()
  symbols = bench.symbols()

  // A rule that an example needed matters more than one that may never be reached.
  missing =
    empty_slots(bench.machine, states, symbols).sorted_by(slot => -stuck_count(outcomes, slot))
  unused = unused_rules(bench.machine, outcomes)
  Report { bench, states, symbols, outcomes, missing, unused }
}

pub fn Report.verdict(self, index: Size) -> Verdict {
  // This passes on the claims of `Example.verdict`, which say when an example has to pass.
  claim result == @bench.examples[index].verdict(@outcomes[index])

  // An example never passes on the strength of another's run.
  claim if result == :passed { ends_as_expected(@bench, @bench.examples[index]) }

  @bench.examples[index].verdict(@outcomes[index])
}

// How many of the examples got stuck for want of a rule in this slot.
pub fn Report.needed_by(self, slot: Slot) -> Size {
  claim result == @bench.examples.count(example => needs(@bench, example, slot))

  // A rule that an example needed is never left off the list, for want of a row or a column.
  claim if result > 0 { @missing.has(slot) }

  prove every index, example in @bench.examples {
    is_stuck_at(@outcomes[index], slot) == needs(@bench, example, slot)
      and if needs(@bench, example, slot) { @missing.has(slot) }
  } by {
    stuck_means_needed(@bench, example, @outcomes[index], slot)
  }

  stuck_count(@outcomes, slot)
}

fn empty_slots(machine: Machine, states: [State], symbols: [Symbol]) -> List<Slot> {
  proved require states.all_distinct(state => state) and symbols.all_distinct(symbol => symbol)

  claim result.all_distinct(slot => slot)
  claim every slot: Slot {
    result.has(slot)
      == (states.has(slot.state) and symbols.has(slot.symbol) and is_empty(machine, slot))
  }

  var slots = List<Slot>()
  for row, state in states {
    for column, symbol in symbols {
      invariant every slot: Slot {
        slots.has(slot)
          == (is_empty(machine, slot)
            and ((states[..row].has(slot.state) and symbols.has(slot.symbol))
              or (slot.state == state and symbols[..column].has(slot.symbol))))
      }

      place = Slot { state, symbol }
      if machine.find(place) is none { slots.push(place) }
    }
  }

  slots
}

fn unused_rules(machine: Machine, outcomes: [Outcome]) -> List<Size> {
  claim result.all_distinct(index => index)
  claim every index: Size {
    result.has(index)
      == (index < machine.rules.size
        and every outcome in outcomes { not outcome.used_rules.has(index) })
  }

  var unused = List<Size>()
  for index in 0..machine.rules.size {
    if not outcomes.any(outcome => outcome.used_rules.has(index)) { unused.push(index) }
  }

  unused
}

fn stuck_count(outcomes: [Outcome], slot: Slot) -> Size {
  outcomes.count(outcome => is_stuck_at(outcome, slot))
}

fn is_stuck_at(outcome: Outcome, slot: Slot) -> Bool {
  outcome.ending is :stuck
    and outcome.state == slot.state
    and outcome.tape.under_head == slot.symbol
}

proof fn stuck_means_needed(bench: Bench, example: Example, outcome: Outcome, slot: Slot) {
  require bench.examples.has(example)
  require outcome.is_true_of(bench.setup(example), bench.step_limit)

  claim is_stuck_at(outcome, slot) == needs(bench, example, slot)
  claim if needs(bench, example, slot) {
    is_in_table(bench, slot) and is_empty(bench.machine, slot)
  }

  setup = bench.setup(example)
  stays_in_table(bench, example, bench.step_limit, setup.head_after(bench.step_limit))
  if setup.rule_after(outcome.steps) is none {
    stays_stopped(setup, outcome.steps, bench.step_limit)
  }
}
