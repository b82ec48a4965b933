// What it means to run a machine, as a textbook would define it. The definition is never run. The
// claims of the other modules are stated in its terms.
import ./machine { Machine, State, is_final }
import ./tape { Cell, Symbol, Tape, blank }

// A machine, and the tape that it starts on.
pub data Setup { machine: Machine, input: List<Symbol> }

// The index of the rule that applies after this many steps. Once there's none, the machine has
// stopped, and nothing changes again.
pub spec fn Setup.rule_after(self, steps: Int) -> Size? {
  decreases (max(steps, 0), 1)
  claim if result is some(index) {
    index < @machine.rules.size and not is_final(@state_after(steps))
  }

  state = @state_after(steps)
  symbol = @symbol_after(steps, @head_after(steps))
  @machine.rules.find_where(rule => rule.state == state and rule.reads == symbol)
}

pub spec fn Setup.state_after(self, steps: Int) -> State {
  decreases (max(steps, 0), 0)

  if steps <= 0 { return @machine.start }
  index = @rule_after(steps - 1) else return @state_after(steps - 1)
  @machine.rules[index].next
}

pub spec fn Setup.head_after(self, steps: Int) -> Int {
  decreases (max(steps, 0), 0)

  if steps <= 0 { return 0 }
  index = @rule_after(steps - 1) else return @head_after(steps - 1)
  match @machine.rules[index].move {
    :left => @head_after(steps - 1) - 1
    :right => @head_after(steps - 1) + 1
    :stay => @head_after(steps - 1)
  }
}

pub spec fn Setup.symbol_after(self, steps: Int, position: Int) -> Symbol {
  decreases (max(steps, 0), 0)

  if steps <= 0 {
    return if 0 <= position < @input.size { @input[position] } else { blank }
  }

  if @rule_after(steps - 1) is some(index) and position == @head_after(steps - 1) {
    return @machine.rules[index].writes
  }

  @symbol_after(steps - 1, position)
}

// Whether this is the machine's whole configuration after so many steps.
pub spec fn Setup.reaches(self, steps: Int, state: Str, tape: Tape) -> Bool {
  state == @state_after(steps) and tape.head == @head_after(steps) and every cell: Cell {
    tape.symbol(cell.position) == @symbol_after(steps, cell.position)
  }
}

pub spec fn Setup.symbol_read_after(self, steps: Int) -> Symbol {
  @symbol_after(steps, @head_after(steps))
}

// A machine that has no rule to apply never has one again, and stays where it is.
pub proof fn stays_stopped(setup: Setup, stop: Int, steps: Int) {
  require 0 <= stop <= steps and setup.rule_after(stop) is none
  decreases steps

  claim setup.rule_after(steps) is none
  claim setup.state_after(steps) == setup.state_after(stop)
  claim setup.symbol_read_after(steps) == setup.symbol_read_after(stop)

  if steps > stop { stays_stopped(setup, stop, steps - 1) }
}
