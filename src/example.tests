import ./cycle { Cycle }
import ./outcome { Ending }

const endless = Ending.endless(Cycle { since: 0, until: 1, shift: 0 })

fn verdict(expected: Expectation, ending: Ending, tape: Str = "") -> Verdict {
  outcome = Outcome {
    ending,
    steps: 1,
    state: "a",
    tape: Tape.new(tape.char_list()),
    used_rules: Set(),
  }

  Example { input: [], expected }.verdict(outcome)
}

test "the final state has to be the expected one" {
  expect verdict(:stops(:accept, none), :stopped(:accept), "anything") == :passed
  expect verdict(:stops(:accept, none), each(:stopped(:reject), :stopped(:halt), endless))
    == :failed
}

test "a stuck machine hasn't rejected" { expect verdict(:stops(:reject, none), :stuck) == :failed }

test "the final tape has to match, apart from the blanks around it" {
  expected = Expectation.stops(:halt, "1_0_".char_list())
  expect verdict(expected, :stopped(:halt), "__1_0") == :passed
  expect verdict(expected, :stopped(:halt), each("10", "1_01", "")) == :failed
  expect verdict(expected, :stopped(:accept), "1_0") == :failed
}

test "an example can expect an endless run" {
  expect verdict(:endless, endless) == :passed
  expect verdict(:endless, each(:stopped(:halt), :stuck)) == :failed
}

test "reaching the step limit settles nothing" {
  expect verdict(each(:endless, :stops(:halt, none)), :undecided) == :undecided
}
