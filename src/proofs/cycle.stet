// Why `find` misses no lap.
part of cycle

spec fn has_no_lap_between(setup: Setup, since: Int, until: Int) -> Bool {
  every cycle: Cycle {
    every visited: Span {
      if cycle.since == since and cycle.until == until { not is_first_lap(setup, cycle, visited) }
    }
  }
}

// The code compares as little of the tapes as any lap allows, since `visited` is exact.
proof fn lap_looks_the_same(
  earlier: Run,
  run: Run,
  cycle: Cycle,
  bounds: Span,
  visited: Span,
  left_reach: Size?,
  right_reach: Size?,
) {
  require earlier.setup == run.setup
    and cycle.since == earlier.steps()
    and cycle.until == run.steps()
  require any steps in cycle.since..=cycle.until { run.setup.head_after(steps) == visited.first }
  require any steps in cycle.since..=cycle.until { run.setup.head_after(steps) == visited.last }
  require if run.tape.head > earlier.tape.head {
    left_reach is some(reach) and reach == earlier.tape.head - visited.first
  }

  require if run.tape.head < earlier.tape.head {
    right_reach is some(reach) and reach == visited.last - earlier.tape.head
  }

  claim if is_first_lap(run.setup, cycle, bounds) {
    earlier.state() == run.state() and earlier.tape.matches(run.tape, left_reach, right_reach)
  }
}

// A machine that has finished a lap finishes another at every later step.
proof fn no_lap_ended_earlier(setup: Setup, until: Size) {
  require every since in 0..until { has_no_lap_between(setup, since, until) }

  claim not has_lap_by(setup, until)

  prove every cycle: Cycle {
    every visited: Span {
      if cycle.until <= until { not is_first_lap(setup, cycle, visited) }
    }
  } by {
    if is_first_lap(setup, cycle, visited) {
      later = Cycle { since: until - (cycle.until - cycle.since), until, shift: cycle.shift }
      later_lap_is_a_lap(setup, cycle, visited, later)
      prove has_no_lap_between(setup, later.since, until)
    }
  }
}

proof fn later_lap_is_a_lap(setup: Setup, cycle: Cycle, visited: Span, later: Cycle) {
  require is_first_lap(setup, cycle, visited) and later.since >= cycle.since
  require later.until == one_lap_later(cycle, later.since) and later.shift == cycle.shift

  claim is_first_lap(setup, later, visited)

  prove every steps in cycle.since..later.until {
    setup.rule_after(steps) is not none and is_in_reach(cycle, visited, setup.head_after(steps))
  } by {
    step_is_repeated(setup, cycle, visited, steps, 0)
  }

  prove every cell: Cell {
    if is_in_reach(later, visited, cell.position) {
      is_copied(setup, later, later.since, cell.position)
    }
  } by {
    step_is_repeated(setup, cycle, visited, later.since, cell.position)
  }
}
