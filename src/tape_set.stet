// Every tape of some symbols, up to a length.
import ./tape { Symbol }

pub const max_tapes = 100_000
pub const max_length = 20

pub type Length = Int where 0 <= it <= max_length

pub data TapeSet { symbols: List<Symbol>, length: Length } where symbols.size > 0

// How many tapes there are, or none if that's too many to try.
pub fn TapeSet.count(self) -> Size? {
  var count: Size = 1
  for _ in 0..@length {
    // A tape is either empty, or a shorter one and one more symbol.
    count = 1 + count * @symbols.size
    if count > max_tapes { return none }
  }

  count
}

// Tapes are numbered from 0: shortest first, and then in dictionary order by the symbols as given.
pub fn TapeSet.tape(self, number: Size) -> List<Symbol> {
  if number == 0 { return [] }
  @tape((number - 1) / @symbols.size) + [@symbols[(number - 1) % @symbols.size]]
}
