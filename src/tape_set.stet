// Every tape of some symbols, up to a length.
import ./tape { Symbol }

pub const max_tapes = 100_000
pub const max_length = 20

pub type Length = Int where 0 <= it <= max_length

pub data TapeSet { symbols: List<Symbol>, length: Length } where symbols.size > 0

// How many tapes there are, or none if that's too many to try.
pub fn TapeSet.count(self) -> Size? {
  claim if result is some(total) { total == @count_up_to(@length) }

  var count: Size = 1
  for length in 0..@length {
    invariant count == @count_up_to(length)

    // A tape is either empty, or a shorter one and one more symbol.
    count = 1 + count * @symbols.size
    if count > max_tapes { return none }
  }

  count
}

// Tapes are numbered from 0: shortest first, and then in dictionary order by the symbols as given.
pub fn TapeSet.tape(self, number: Size) -> List<Symbol> {
  claim @can_spell(result)
  claim if @symbols.all_distinct(symbol => symbol) { @number_of(result) == number }

  if number == 0 { return [] }
  @tape((number - 1) / @symbols.size) + [@symbols[(number - 1) % @symbols.size]]
}

spec fn TapeSet.can_spell(self, tape: [Symbol]) -> Bool {
  every symbol in tape { @symbols.has(symbol) }
}

spec fn TapeSet.rank(self, symbol: Symbol) -> Int { @symbols.find(symbol) else 0 }

spec fn TapeSet.number_of(self, tape: [Symbol]) -> Int {
  claim result >= 0

  last = tape.last() else return 0
  1 + @number_of(tape[..tape.size - 1]) * @symbols.size + @rank(last)
}

spec fn TapeSet.count_up_to(self, length: Int) -> Int {
  claim result >= 0

  if length < 0 { 0 } else { 1 + @count_up_to(length - 1) * @symbols.size }
}

// **Every tape.** The numbers below the count belong to just the tapes that are short enough.
pub proof fn short_tapes_are_counted(tapes: TapeSet, tape: [Symbol], length: Int) {
  decreases tape.size

  claim (tapes.number_of(tape) < tapes.count_up_to(length)) == (tape.size <= length)

  if tape.size > 0 {
    short_tapes_are_counted(tapes, tape[..tape.size - 1], length - 1)
  }
}

// So a tape's number leads back to that tape, and none is left out for another.
pub proof fn no_number_is_shared(tapes: TapeSet, one: [Symbol], other: [Symbol]) {
  require tapes.can_spell(one) and tapes.can_spell(other)
  decreases one.size

  claim if tapes.number_of(one) == tapes.number_of(other) { one == other }

  if one.size > 0 and other.size > 0 {
    no_number_is_shared(tapes, one[..one.size - 1], other[..other.size - 1])
  }
}

pub proof fn shorter_comes_first(tapes: TapeSet, one: [Symbol], other: [Symbol]) {
  require one.size < other.size

  claim tapes.number_of(one) < tapes.number_of(other)

  // The count of the tapes that are no longer than `one` lies between the two numbers.
  short_tapes_are_counted(tapes, one, one.size)
  short_tapes_are_counted(tapes, other, one.size)
}

// Tapes of one length go by the first symbol that differs, which is at `at`.
pub proof fn dictionary_order(tapes: TapeSet, one: [Symbol], other: [Symbol], at: Int) {
  require 0 <= at < one.size and one.size == other.size
  require one[..at] == other[..at] and tapes.rank(one[at]) < tapes.rank(other[at])
  decreases one.size

  claim tapes.number_of(one) < tapes.number_of(other)

  last = one.size - 1
  if at < last { dictionary_order(tapes, one[..last], other[..last], at) }
}
