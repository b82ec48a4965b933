// A machine's table of rules.
import ./tape { Move, Symbol }

// A state is known by its name.
pub type State = Text

// The final states. They have no rules, so a machine that enters one stops.
pub type Stop = accept | reject | halt

pub fn is_final(state: Str) -> Bool {
  claim result == (state == "accept" or state == "reject" or state == "halt")

  Stop.from_name(state) is not none
}

// In `state` with `reads` under the head, the machine writes, moves and enters `next`.
pub data Rule { state: State, reads: Symbol, writes: Symbol, move: Move, next: State }
  where not is_final(state)

pub fn Rule.applies(self, state: Str, symbol: Symbol) -> Bool {
  claim result == (@state == state and @reads == symbol)

  @reads == symbol and @state == state
}

// A place in the table, where one rule can go.
pub data Slot { state: State, symbol: Symbol }

pub fn Slot.of(rule: Rule) -> Slot { Slot { state: rule.state, symbol: rule.reads } }

pub type Machine { pub start: State, pub readonly rules: List<Rule> }
  // The machine never has a choice of rules.
  claim every i, one in @rules {
    every j, other in @rules {
      i == j or one.state != other.state or one.reads != other.reads
    }
  }

pub fn Machine.new(start: Str) -> Machine { Machine { start, rules: [] } }

// Returns the index of the rule in this slot.
pub fn Machine.find(self, slot: Slot) -> Size? {
  claim if result is some(index) { index < @rules.size }
  claim every index, rule in @rules { (result == some(index)) == (Slot.of(rule) == slot) }

  @rule_for(slot.state, slot.symbol)
}

// The same search for a run, which can't afford to copy its state's name into a Slot at each step.
pub fn Machine.rule_for(self, state: Str, symbol: Symbol) -> Size? {
  claim if result is some(index) { index < @rules.size }
  claim every index, rule in @rules {
    (result == some(index)) == (rule.state == state and rule.reads == symbol)
  }

  @rules.find_where(rule => rule.applies(state, symbol))
}

// Adds a rule, in place of any that has the same state and symbol.
pub fn Machine.set(edit self, rule: Rule) {
  claim @start == old @start
  claim every other: Rule {
    @rules.has(other)
      == (other == rule or ((old @rules).has(other) and not other.applies(rule.state, rule.reads)))
  }

  match @rule_for(rule.state, rule.reads) {
    some(index) => @rules[index] = rule
    none => @rules.push(rule)
  }
}

pub fn Machine.remove(edit self, slot: Slot) {
  claim @start == old @start
  claim every rule: Rule {
    @rules.has(rule) == ((old @rules).has(rule) and Slot.of(rule) != slot)
  }

  if @find(slot) is some(index) { @rules.remove(index) }
}
