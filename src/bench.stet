// All that the student writes.
import ./example { Example }
import ./goal { Goal }
import ./machine { Machine, State, is_final }
import ./outcome { StepLimit }
import ./setup { Setup }
import ./tape { Symbol, blank }
import ./tape_set { TapeSet }

pub data Bench {
  machine: Machine,
  examples: List<Example> = [],
  step_limit: StepLimit = 10_000,
  goals: List<Goal> = [],
  tapes: TapeSet? = none,
}

pub fn Bench.new() -> Bench { Bench { machine: Machine.new("start") } }

pub fn Bench.setup(self, example: Example) -> Setup {
  claim result.machine == @machine and result.input == example.input

  Setup { machine: @machine, input: example.input }
}

pub spec fn Bench.names_state(self, state: Str) -> Bool {
  state == @machine.start
    or any rule in @machine.rules { state == rule.state or state == rule.next }
}

pub spec fn Bench.names_symbol(self, symbol: Symbol) -> Bool {
  symbol == blank
    or any rule in @machine.rules { symbol == rule.reads or symbol == rule.writes }
    or any example in @examples { example.input.has(symbol) }
}

// The rows of the table: each state that's named anywhere, apart from the final ones.
pub fn Bench.states(self) -> List<State> {
  claim result.all_distinct(state => state)
  claim every state: State {
    result.has(state) == (@names_state(state) and not is_final(state))
  }

  var named = Set.of(@machine.rules.map(rule => rule.state))
  named.add(@machine.start)
  named.extend(@machine.rules.map(rule => rule.next))
  named.keys().filter(state => not is_final(state))
}

// The columns of the table: each symbol that's in a rule or an input, and then the blank.
pub fn Bench.symbols(self) -> List<Symbol> {
  claim result.all_distinct(symbol => symbol)
  claim every symbol: Symbol { result.has(symbol) == @names_symbol(symbol) }

  var named = Set.of([blank])
  for index, example in @examples {
    invariant every symbol: Symbol {
      named.has(symbol)
        == (symbol == blank or any done in 0..index { @examples[done].input.has(symbol) })
    }

    named.extend(example.input)
  }

  named.extend(@machine.rules.map(rule => rule.reads))
  named.extend(@machine.rules.map(rule => rule.writes))
  named.keys().sorted_by(symbol => (symbol == blank, symbol))
}

// A run only enters states that the bench names, and its tape only holds symbols that it names.
pub proof fn stays_in_table(bench: Bench, example: Example, steps: Int, position: Int) {
  require bench.examples.has(example) and steps >= 0
  decreases steps

  claim bench.names_state(bench.setup(example).state_after(steps))
  claim bench.names_symbol(bench.setup(example).symbol_after(steps, position))

  if steps > 0 { stays_in_table(bench, example, steps - 1, position) }
}
