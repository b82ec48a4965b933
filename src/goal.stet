// What the student expects of every tape that fits a pattern.
import ./example { Example, Expectation }
import ./machine { Stop }
import ./tape { Symbol, blank }

pub const max_letters = 4

// Stands for a count or a word, which is the same throughout its goal.
pub type Letter = Char

pub type Part =
  | symbol(Symbol)            // a
  | repeated(Symbol, Letter)  // a^n
  | word(Letter)              // $w
  | backwards(Letter)         // ~w

// An Expectation whose tape is written in parts.
pub type Target = stops(Stop, List<Part>?) | endless

// The empty tape's pattern has no parts.
pub data Goal { pattern: List<Part>, target: Target }

pub fn Part.letter(self) -> Letter? {
  match self {
    :symbol(_) => none
    :repeated(_, letter) | :word(letter) | :backwards(letter) => letter
  }
}

// The tape and what this goal expects of it, or none if the pattern doesn't fit the whole tape.
pub fn Goal.example_for(self, tape: [Symbol]) -> Example? {
  var fit = Fit { tape }
  if not fit.covers(@pattern, 0) { return none }
  expected: Expectation = match @target {
    :stops(stop, none) => :stops(stop, none)
    :stops(stop, some(parts)) => :stops(stop, as_written(fit.spell(parts)))
    :endless => :endless
  }

  Example { input: as_written(tape), expected }
}

// An empty tape is saved as one blank, and an example has to read back from its file as it was.
fn as_written(symbols: [Symbol]) -> List<Symbol> {
  if symbols.is_empty() { [blank] } else { symbols }
}

// The piece of the tape that was taken by the first part to have this letter. A count is its size.
data Value { letter: Letter, start: Size, size: Size, is_backwards: Bool }

// A tape, and the values that a pattern's letters have been given so far.
type Fit { tape: [Symbol], values: List<Value> = [] }

// Looks for values with which the parts spell the tape from `start` to its end, and keeps them if
// there are some. It only recurses at a new letter.
fn Fit.covers(edit self, parts: [Part], start: Size) -> Bool {
  var at = start
  for index, part in parts {
    if part.letter() is some(letter) and not @values.any(value => value.letter == letter) {
      // An earlier part has to be as short as it can.
      for size in 0..=@tape.size - at {
        @values.push(Value { letter, start: at, size, is_backwards: part is :backwards(_) })
        if @covers(parts[index..], at) { return true }
        _ = @values.pop()
      }

      return false
    }

    for offset in 0..@size_of(part) {
      if @tape.get(at) != @symbol_of(part, offset) { return false }
      at += 1
    }
  }

  at == @tape.size
}

fn Fit.spell(self, parts: [Part]) -> List<Symbol> {
  parts.flat_map(part => List.filled_by(@size_of(part), offset => @symbol_of(part, offset)))
}

fn Fit.size_of(self, part: Part) -> Size { @value(part.letter() else return 1).size }

fn Fit.symbol_of(self, part: Part, offset: Size) -> Symbol {
  match part {
    :symbol(symbol) | :repeated(symbol, _) => symbol
    :word(letter) | :backwards(letter) => {
      value = @value(letter)
      is_turned = value.is_backwards != (part is :backwards(_))
      @tape[value.start + if is_turned { value.size - 1 - offset } else { offset }]
    }
  }
}

fn Fit.value(self, letter: Letter) -> Value {
  @values.first_where(value => value.letter == letter)
    else panic("a result only has its pattern's letters")
}
