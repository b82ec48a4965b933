// Small machines for tests, and a plain simulator to compare the real one with.
import random
import ./machine { Machine, Rule }
import ./setup { Setup }
import ./tape { Move }

const states = ["a", "b", "c", "d"]
const symbols: [Char; 3] = ['_', '1', '2']

// Each rule is five characters: the state, what it reads and writes, the move and the next state.
pub fn short_setup(rules: Str, input: Str = "") -> Setup {
  var machine = Machine.new("a")
  for word in rules.words() {
    [state, reads, writes, letter, next] = word.char_list() else panic("{word} isn't a rule")
    move = Move.all.first_where(each => each.letter == "{letter}") else panic("{word} has no move")
    machine.set(Rule { state: "{state}", reads, writes, move, next: "{next}" })
  }

  Setup { machine, input: input.char_list() }
}

// Most of its table is filled in, so that many of its runs are long.
pub fn random_setup(seed: u64) -> Setup {
  var rng = random.new(seed), machine = Machine.new("a")
  state_count = 1 + rng.below(states.size)
  symbol_count = 2 + rng.below(2)
  for state in states[..state_count] {
    for reads in symbols[..symbol_count] {
      next = match rng.below(30) {
        0 => continue
        1 => "accept"
        2 => "reject"
        else => states[rng.below(state_count)]
      }

      move: Move = match rng.below(9) {
        0 => :stay
        1..=4 => :left
        else => :right
      }

      machine.set(Rule { state, reads, writes: symbols[rng.below(symbol_count)], move, next })
    }
  }

  var input = List<Char>()
  for _ in 0..rng.below(6) { input.push(symbols[rng.below(symbol_count)]) }
  Setup { machine, input }
}

// `marks` has the cells that aren't blank.
pub data Snapshot { state: Text, head: Int, marks: Map<Int, Char> }

// Returns every configuration up to `limit` steps, or up to where the machine stops.
pub fn plain_history(setup: Setup, limit: Int) -> List<Snapshot> {
  var now = Snapshot { state: setup.machine.start, head: 0, marks: Map() }
  for position, symbol in setup.input {
    if symbol != '_' { now.marks[position] = symbol }
  }

  var history: List<Snapshot> = [now]
  for _ in 0..limit {
    symbol = now.marks.get(now.head) else '_'
    rule = setup.machine.rules.first_where(each => each.state == now.state and each.reads == symbol)
      else break

    if rule.writes == '_' {
      now.marks.swap_remove(now.head)
    } else {
      now.marks[now.head] = rule.writes
    }

    if rule.move is :left { now.head -= 1 }
    if rule.move is :right { now.head += 1 }
    now.state = rule.next
    history.push(now)
  }

  history
}
