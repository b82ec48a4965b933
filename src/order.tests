import random

test "a deleted line keeps its place while the others move, and its number isn't used again" {
  var order = Order.new(4)
  order.remove(1)
  order.swap(0, 1)
  expect order.present == [2, 0, 3] and order.all == [2, 1, 0, 3]
  order.move_to_end(0)
  order.add()
  expect order.present == [0, 3, 2, 4] and order.all == [1, 0, 3, 2, 4]
  expect order.indexes() == [0, none, 2, 1, 3]
}

fn lines(words: Str) -> List<Text> { words.words().map(word => word.replace(">", " -> ")) }

test "an editor's lines are matched by their text, then up to the arrow, and then by place" {
  (before, after, numbers) = each(
    ("a>1 b>1 c>1", "c>1 a>1 b>1", "2 0 1"),
    ("a>1 b>1 b>3", "b>2 a>2 b>1", "2 0 1"),
    ("a>1 b>1 c>1", "a>1 x>1 c>1", "0 1 2"),
    ("a>1 b>1 c>1", "a>1 x>1 b>1 y>1", "0 3 1 2"),
  )
  order = Order.new(3).rewritten(lines(before), lines(after))
  expect order.present.map(number => "{number}").join(" ") == numbers
}

test "through any edits, reloads and undos, each number has one place, in the order of the lines" {
  var rng = random.new(u64(each(0..300))), order = Order.new(rng.below(4))
  var past: List<Order> = [order]
  for _ in 0..12 {
    (count, used) = (order.present.size, order.all.size)
    match rng.below(6) {
      0 if count > 0 => order.remove(rng.below(count))
      1 if count > 0 => order.swap(rng.below(count), rng.below(count))
      2 if count > 0 => order.move_to_end(rng.below(count))
      3 => order = past[rng.below(past.size)].keeping_places_of(order)
      4 => {
        before = List.filled_by(count, _ => "{rng.below(3)} -> {rng.below(2)}")
        after = List.filled_by(rng.below(6), _ => "{rng.below(4)} -> {rng.below(2)}")
        order = order.rewritten(before, after)
      }
      else => order.add()
    }

    past.push(order)
    expect order.all.size >= used and order.all.sorted() == Order.new(order.all.size).all
    expect order.all.filter(number => order.present.has(number)) == order.present
  }
}
