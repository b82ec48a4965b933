fn rule_to(next: Str, reads: Symbol) -> Rule {
  Rule { state: "a", reads, writes: reads, move: :right, next }
}

fn slot(state: Str, symbol: Symbol) -> Slot { Slot { state, symbol } }

test "a rule replaces the one for the same state and symbol, in its place" {
  var machine = Machine.new("a")
  for rule in [rule_to("a", '0'), rule_to("a", '1'), rule_to("halt", '0')] { machine.set(rule) }
  expect machine.rules == [rule_to("halt", '0'), rule_to("a", '1')]
  expect machine.find(slot("a", '1')) == 1 and machine.find(slot("b", '1')) is none
}

test "removing a rule leaves the others" {
  var machine = Machine.new("a")
  for symbol in "01".chars { machine.set(rule_to("a", symbol)) }
  machine.remove(slot("a", '0'))
  machine.remove(slot("b", '1'))
  expect machine.rules == [rule_to("a", '1')]
}
