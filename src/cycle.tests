import ./helpers { plain_history, random_setup, short_setup }

fn cycle_after(steps: Size, rules: Str, input: Str = "") -> Cycle? {
  var run = Run.new(short_setup(rules, input))
  run.seek(steps)
  find(run)
}

test "a configuration that comes round again is found" {
  expect cycle_after(1, "a__Sa") == Cycle { since: 0, until: 1, shift: 0 }
  expect cycle_after(2, "a11Rb b__La", "1") == Cycle { since: 0, until: 2, shift: 0 }
}

test "the same state and head aren't enough if the tape has changed" {
  flip = "a__Rb b_1La b1_La"
  expect cycle_after(2, flip) is none
  expect cycle_after(4, flip) == Cycle { since: 0, until: 4, shift: 0 }
}

test "a march is found in either direction, whatever it leaves behind" {
  expect cycle_after(1, each("a__Ra", "a_1Ra")) == Cycle { since: 0, until: 1, shift: 1 }
  expect cycle_after(1, each("a__La", "a_1La")) == Cycle { since: 0, until: 1, shift: -1 }
}

test "a march may take two steps forward and one step back" {
  expect cycle_after(9, "a_1Rb b__Lc c12Ra") == Cycle { since: 6, until: 9, shift: 1 }
}

test "crossing blanks toward a distant mark isn't a march" {
  expect cycle_after(each(0..50), "a__Ra", "_".repeat(50) + "1") is none
}

test "a lap that relied on something behind it isn't a march" {
  // It gets one cell further, in the same state, but next time it finds a 2 where the 1 was.
  expect cycle_after(4, "a11Rb b_2Lc c11Rd d22Rb", "1") is none
}

test "a machine with a cycle is still following it much later" (seed: u64) {
  setup = random_setup(seed)
  var run = Run.new(setup)
  run.seek(40)
  cycle = find(run) else return
  history = plain_history(setup, 200)
  expect history.size == 201
  for step in cycle.until..history.size {
    expect history[step].head == history[step - cycle.until + cycle.since].head + cycle.shift
  }
}
