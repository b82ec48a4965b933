// A machine's table of rules.
import ./tape { Move, Symbol }

// A state is known by its name.
pub type State = Text

// The final states. They have no rules, so a machine that enters one stops.
pub type Stop = accept | reject | halt

pub fn is_final(state: Str) -> Bool {
  claim result == (state == "accept" or state == "reject" or state == "halt")

  Stop.from_name(state) is not none
}

// In `state` with `reads` under the head, the machine writes, moves and enters `next`.
pub data Rule { state: State, reads: Symbol, writes: Symbol, move: Move, next: State }
  where not is_final(state)

pub fn Rule.applies(self, state: Str, symbol: Symbol) -> Bool {
  claim result == (@state == state and @reads == symbol)

  @reads == symbol and @state == state
}

pub type Machine { pub start: State, pub readonly rules: List<Rule> }
  // The machine never has a choice of rules.
  claim every i, one in @rules {
    every j, other in @rules {
      i == j or one.state != other.state or one.reads != other.reads
    }
  }

pub fn Machine.new(start: Str) -> Machine { Machine { start, rules: [] } }

// Returns the index of the rule for this state and symbol.
pub fn Machine.find(self, state: Str, symbol: Symbol) -> Size? {
  claim if result is some(index) { index < @rules.size }
  claim every index, rule in @rules {
    (result == some(index)) == (rule.state == state and rule.reads == symbol)
  }

  @rules.find_where(rule => rule.applies(state, symbol))
}

// Adds a rule, in place of any that has the same state and symbol.
pub fn Machine.set(edit self, rule: Rule) {
  claim @start == old @start
  claim every other: Rule {
    @rules.has(other)
      == (other == rule or ((old @rules).has(other) and not other.applies(rule.state, rule.reads)))
  }

  match @find(rule.state, rule.reads) {
    some(index) => @rules[index] = rule
    none => @rules.push(rule)
  }
}

pub fn Machine.remove(edit self, state: Str, symbol: Symbol) {
  claim @start == old @start
  claim every rule: Rule {
    @rules.has(rule) == ((old @rules).has(rule) and not rule.applies(state, symbol))
  }

  if @find(state, symbol) is some(index) { @rules.remove(index) }
}
