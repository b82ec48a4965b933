// A bench, and which of its lines is which. Every edit says what it does to them, so that a comment
// can follow its line without a guess.
import ./bench { Bench }
import ./bench_text { Kind, entries }
import ./example { Example }
import ./goal { Goal }
import ./machine { Rule, Slot, State }
import ./order { Order }
import ./outcome { StepLimit }
import ./tape_set { TapeSet }

pub type Version { pub readonly bench: Bench, rules: Order, examples: Order, goals: Order }
  // No edit adds or removes a line without its number.
  claim @rules.present.size == @bench.machine.rules.size
  claim @examples.present.size == @bench.examples.size
  claim @goals.present.size == @bench.goals.size

pub Version is Equal

pub fn Version.new(take bench: Bench) -> Version {
  claim result.bench == bench

  Version {
    rules: Order.new(bench.machine.rules.size),
    examples: Order.new(bench.examples.size),
    goals: Order.new(bench.goals.size),
    bench,
  }
}

pub fn Version.set_start(edit self, state: State) { @bench.machine.start = state }

pub fn Version.set_step_limit(edit self, limit: StepLimit) { @bench.step_limit = limit }

pub fn Version.set_tapes(edit self, tapes: TapeSet) { @bench.tapes = tapes }

// A rule that's moved from the slot `edited` to an empty one becomes the last, and is still the
// same line.
pub fn Version.put_rule(edit self, edited: Slot?, rule: Rule) {
  claim if edited == Slot.of(rule) or (old @bench.machine).find(Slot.of(rule)) is none {
    every other: Rule {
      @bench.machine.rules.has(other)
        == (other == rule or ((old @bench.machine.rules).has(other) and Slot.of(other) != edited))
    }
  }

  if @bench.machine.find(Slot.of(rule)) is none {
    if edited is some(slot) and @bench.machine.find(slot) is some(index) {
      @bench.machine.remove(slot)
      @rules.move_to_end(index)
    } else {
      @rules.add()
    }
  }

  @bench.machine.set(rule)
}

pub fn Version.remove_rule(edit self, slot: Slot) {
  claim every rule: Rule {
    @bench.machine.rules.has(rule)
      == ((old @bench.machine.rules).has(rule) and Slot.of(rule) != slot)
  }

  index = @bench.machine.find(slot) else return
  @bench.machine.remove(slot)
  @rules.remove(index)
}

pub fn Version.put_example(edit self, edited: Size?, example: Example) {
  if edited is some(index) {
    @bench.examples[index] = example
  } else {
    @bench.examples.push(example)
    @examples.add()
  }
}

pub fn Version.remove_example(edit self, index: Size) {
  @bench.examples.remove(index)
  @examples.remove(index)
}

pub fn Version.put_goal(edit self, edited: Size?, goal: Goal) {
  if edited is some(index) {
    @bench.goals[index] = goal
  } else {
    @bench.goals.push(goal)
    @goals.add()
  }
}

pub fn Version.remove_goal(edit self, index: Size) {
  @bench.goals.remove(index)
  @goals.remove(index)
}

pub fn Version.swap_goals(edit self, one: Size, other: Size) {
  @bench.goals.swap(one, other)
  @goals.swap(one, other)
}

// A setting has one place, whether or not its line is written.
const setting_order = Order.new(1)

pub fn Version.order_of(self, kind: Kind) -> read Order {
  match kind {
    :rule => @rules
    :example => @examples
    :goal => @goals
    :start | :limit | :tapes => setting_order
  }
}

// The places of deleted lines don't count.
pub fn Version.has_same_lines(self, other: Version) -> Bool {
  @bench == other.bench
    and @rules.present == other.rules.present
    and @examples.present == other.examples.present
    and @goals.present == other.goals.present
}

// The same version, where each line that only `other` has had counts as deleted. So that line's
// comment still has a place, and its number is never given to a new line.
pub fn Version.keeping_places_of(self, other: Version) -> Version {
  claim result.bench == @bench

  Version {
    bench: @bench,
    rules: @rules.keeping_places_of(other.rules),
    examples: @examples.keeping_places_of(other.examples),
    goals: @goals.keeping_places_of(other.goals),
  }
}

// An editor has turned this version into `bench`.
pub fn Version.rewritten(self, bench: Bench) -> Version {
  claim result.bench == bench

  Version {
    bench,
    rules: @rules.rewritten(entries(@bench, :rule), entries(bench, :rule)),
    examples: @examples.rewritten(entries(@bench, :example), entries(bench, :example)),
    goals: @goals.rewritten(entries(@bench, :goal), entries(bench, :goal)),
  }
}
