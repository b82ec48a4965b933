// Recognizes two kinds of run that never stop.
part proofs/cycle

import ./run { Run }
import ./setup { Setup }
import ./tape { Cell, Span }

// The steps from `since` to `until` repeat forever, `shift` cells further right each time. With no
// shift, the configuration repeats exactly. Otherwise the machine marches off over blank tape.
pub data Cycle { since: Size, until: Size, shift: Int }

// A moment in an endless run, for claims. `every steps: Int` would only cover 64 bits.
pub spec data Time { steps: Int }

// The machine never stops, and it moves as the cycle says.
pub spec fn goes_on_forever(setup: Setup, cycle: Cycle) -> Bool {
  cycle.since < cycle.until
    and every time: Time { time.steps < 0 or setup.rule_after(time.steps) is not none }
    and every time: Time {
      time.steps < cycle.since
        or (is_echoed(setup, cycle, time.steps) and is_replayed(setup, cycle, time.steps))
    }
    and (cycle.shift != 0
      or every cell: Cell { is_copied(setup, cycle, cycle.since, cell.position) })
}

spec fn one_lap_later(cycle: Cycle, steps: Int) -> Int { steps + cycle.until - cycle.since }

// One lap later, the machine applies the same rule.
spec fn is_replayed(setup: Setup, cycle: Cycle, steps: Int) -> Bool {
  setup.rule_after(one_lap_later(cycle, steps)) == setup.rule_after(steps)
}

// One lap later, the machine is in the same state, and its head has moved by the shift.
spec fn is_echoed(setup: Setup, cycle: Cycle, steps: Int) -> Bool {
  later = one_lap_later(cycle, steps)
  setup.state_after(later) == setup.state_after(steps)
    and setup.head_after(later) == setup.head_after(steps) + cycle.shift
}

// One lap later, the symbol at this position is found again, moved by the shift.
spec fn is_copied(setup: Setup, cycle: Cycle, steps: Int, position: Int) -> Bool {
  setup.symbol_after(one_lap_later(cycle, steps), position + cycle.shift)
    == setup.symbol_after(steps, position)
}

// A marching machine never sees the cells behind those that it visited in its first lap.
spec fn is_in_reach(cycle: Cycle, visited: Span, position: Int) -> Bool {
  (cycle.shift <= 0 or position >= visited.first) and (cycle.shift >= 0 or position <= visited.last)
}

// What `find` looks for: a lap that ends as it began, as far as the machine will ever see.
spec fn is_first_lap(setup: Setup, cycle: Cycle, visited: Span) -> Bool {
  cycle.since < cycle.until
    and is_echoed(setup, cycle, cycle.since)
    and every steps in 0..cycle.until { setup.rule_after(steps) is not none }
    and every steps in cycle.since..cycle.until {
      is_in_reach(cycle, visited, setup.head_after(steps))
    }
    and every cell: Cell {
      if is_in_reach(cycle, visited, cell.position) {
        is_copied(setup, cycle, cycle.since, cell.position)
      }
    }
}

// Whether the machine has repeated a configuration, or finished a lap of a march, by this step.
pub spec fn has_lap_by(setup: Setup, steps: Int) -> Bool {
  any cycle: Cycle {
    any visited: Span { cycle.until <= steps and is_first_lap(setup, cycle, visited) }
  }
}

// Looks back through the run for the shortest lap that ends at its current step.
pub fn find(run: Run) -> Cycle? {
  claim if result is some(cycle) {
    cycle.until == run.steps() and goes_on_forever(run.setup, cycle)
  }

  // No lap is missed, even one that ended earlier.
  claim (result is not none) == has_lap_by(run.setup, run.steps())

  var earlier = copy run, visited = Span { first: run.tape.head, last: run.tape.head }
  while earlier.step_back() {
    invariant every steps in earlier.steps()..run.steps() {
      visited.first <= run.setup.head_after(steps) <= visited.last
    }

    invariant any steps in earlier.steps()..=run.steps() {
      run.setup.head_after(steps) == visited.first
    }

    invariant any steps in earlier.steps()..=run.steps() {
      run.setup.head_after(steps) == visited.last
    }

    invariant every since in earlier.steps()..run.steps() {
      has_no_lap_between(run.setup, since, run.steps())
    }

    head = earlier.tape.head
    visited = visited.including(head)
    shift = run.tape.head - head
    left_reach: Size? = if shift > 0 { head - visited.first } else { none }
    right_reach: Size? = if shift < 0 { visited.last - head } else { none }
    if earlier.state() == run.state()
        and earlier.tape.looks_like(run.tape, left_reach, right_reach) {
      cycle = Cycle { since: earlier.steps(), until: run.steps(), shift }
      proof laps_repeat_forever(run.setup, cycle, visited)
      return cycle
    }

    prove every lap: Cycle {
      every bounds: Span {
        if lap.since == earlier.steps() and lap.until == run.steps() {
          not is_first_lap(run.setup, lap, bounds)
        }
      }
    } by {
      lap_looks_the_same(earlier, run, lap, bounds, visited, left_reach, right_reach)
    }
  }

  proof no_lap_ended_earlier(run.setup, run.steps())
  none
}

proof fn laps_repeat_forever(setup: Setup, cycle: Cycle, visited: Span) {
  require is_first_lap(setup, cycle, visited)

  claim goes_on_forever(setup, cycle)

  prove every time: Time {
    if time.steps >= cycle.since {
      setup.rule_after(time.steps) is not none
        and is_echoed(setup, cycle, time.steps)
        and is_replayed(setup, cycle, time.steps)
    }
  } by {
    step_is_repeated(setup, cycle, visited, time.steps, setup.head_after(time.steps))
  }
}

// By induction on the steps: the head stays within reach, so it reads the same symbol one lap
// later, and the same rule makes the same change there.
proof fn step_is_repeated(setup: Setup, cycle: Cycle, visited: Span, steps: Int, position: Int) {
  require is_first_lap(setup, cycle, visited) and steps >= cycle.since
  decreases steps

  claim setup.rule_after(steps) is not none
  claim is_echoed(setup, cycle, steps)
  claim is_in_reach(cycle, visited, setup.head_after(steps))
  claim if is_in_reach(cycle, visited, position) { is_copied(setup, cycle, steps, position) }

  if steps == cycle.since { return }

  step_is_repeated(setup, cycle, visited, steps - 1, position)
  step_is_repeated(setup, cycle, visited, steps - 1, setup.head_after(steps - 1))

  // The step that led here is the one that's taken a lap later.
  prove setup.rule_after(one_lap_later(cycle, steps) - 1) == setup.rule_after(steps - 1)
  if steps >= cycle.until {
    before = steps - (cycle.until - cycle.since)
    step_is_repeated(setup, cycle, visited, before, setup.head_after(before))

    // A rule applied a lap ago, so the machine can't stop now.
    prove setup.rule_after(steps) == setup.rule_after(before)
  }
}
