// Tells apart the lines of one kind, such as the goals, however they're edited or moved. Each has a
// number that it keeps.
pub type Order {
  // A number for each item in the bench's list.
  pub readonly present: List<Size>,
  // These and the deleted lines, which keep their places. No number is ever used again.
  pub readonly all: List<Size>,
}

pub fn Order.new(count: Size) -> Order {
  numbers: List<Size> = List.filled_by(count, number => number)
  Order { present: numbers, all: numbers }
}

pub fn Order.add(edit self) {
  @present.push(@all.size)
  @all.push(@all.size)
}

pub fn Order.remove(edit self, index: Size) { @present.remove(index) }

pub fn Order.swap(edit self, one: Size, other: Size) {
  @all.swap(@place_of(one), @place_of(other))
  @present.swap(one, other)
}

pub fn Order.move_to_end(edit self, index: Size) {
  @all.push(@all.remove(@place_of(index)))
  @present.push(@present.remove(index))
}

// For each number, where its line is in the bench's list, or none if it's deleted.
pub fn Order.indexes(self) -> List<Size?> {
  var indexes: List<Size?> = List.filled(@all.size, none)
  for index, number in @present { indexes[number] = index }
  indexes
}

fn Order.place_of(self, index: Size) -> Size {
  @all.find(@present[index]) else panic("each line that's present has a place")
}

// Each line that only `other` knows counts as deleted, just after the line that it follows there.
pub fn Order.keeping_places_of(self, other: Order) -> Order {
  known = Set.of(@all)
  var followers = Map<Size?, List<Size>>(), previous: Size? = none
  for number in other.all {
    if known.has(number) {
      previous = number
    } else {
      followers.get_or_insert(previous, []).push(number)
    }
  }

  var all = copy followers.get(none) else []
  for number in @all {
    all.push(number)
    if followers.get(number) is some(numbers) { all.extend(numbers) }
  }

  Order { present: @present, all }
}

// An editor has turned the lines `before` into `after`, and which became which has to be guessed.
pub fn Order.rewritten(self, before: [Text], after: [Text]) -> Order {
  var numbers = List<Size>(), unused = @all.size
  for origin in guess_origins(before, after) {
    numbers.push(if origin is some(index) { @present[index] } else { unused })
    if origin is none { unused += 1 }
  }

  Order { present: numbers, all: numbers }.keeping_places_of(self)
}

// A line comes from one that's the same, or else from one that's the same up to its arrow, or else
// from the one that was in its place. No two come from the same line.
fn guess_origins(before: [Text], after: [Text]) -> List<Size?> {
  var origins: List<Size?> = List.filled(after.size, none), taken = Set<Size>()
  for is_exact in [true, false] {
    var free = Map<Text, List<Size>>()
    for index, line in reverse before {
      if not taken.has(index) { free.get_or_insert(key_of(line, is_exact), []).push(index) }
    }

    for index, line in after {
      if origins[index] is none and edit free.get(key_of(line, is_exact)) is some(alike) {
        origins[index] = alike.pop()
      }
    }

    taken.extend(origins.filter_map(origin => origin))
  }

  var next: Size = 0
  for edit origin in origins {
    if origin is none and next < before.size and not taken.has(next) { origin = next }
    index = origin else continue
    taken.add(index)
    next = index + 1
  }

  origins
}

fn key_of(line: Str, is_exact: Bool) -> Str {
  if is_exact { line } else { line.cut_text(" -> ").0 }
}
