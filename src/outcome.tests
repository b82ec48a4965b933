import ./helpers { Snapshot, plain_history, random_setup, short_setup }

const busy_beaver = "a_1Rb a11Lb b_1La b1_Lc c_1Rz c11Ld d_1Rd d1_Ra"
const counter = "a10La a01Rb a_1Rb b00Rb b__La"

test "the four-state busy beaver takes its known 107 steps, and leaves 13 ones" {
  outcome = Outcome.of(short_setup(busy_beaver), 1000)
  expect outcome.steps == 107 and outcome.tape.contents().count(symbol => symbol == '1') == 13
  expect outcome.ending == :stuck and outcome.state == "z"
}

test "a machine may use the last step that the limit allows" {
  expect Outcome.of(short_setup(busy_beaver), 107).ending == :stuck
  expect Outcome.of(short_setup(busy_beaver), 106).ending == :undecided
}

test "a counter never stops, but it neither repeats nor marches, so it's undecided" {
  outcome = Outcome.of(short_setup(counter), 5000)
  expect outcome.ending == :undecided and outcome.steps == 5000
}

test "a cycle that closes on the last step is found" {
  setup = short_setup(each("a11Ra a__Sa", "a11Ra a__Ra"), "1".repeat(99))
  expect Outcome.of(setup, 100).ending is :endless(Cycle { since: 99, until: 100, .. })
  expect Outcome.of(setup, 99).ending == :undecided
}

test "every ending agrees with a plain simulator" (seed: u64, spare_steps: u8) {
  setup = random_setup(seed)
  limit = 1 + Int(spare_steps % 60)
  outcome = Outcome.of(setup, limit)
  history = plain_history(setup, 150)
  last = history[history.size - 1]
  match outcome.ending {
    :stopped(stop) => expect outcome.steps == history.size - 1 and last.state == stop.name
    :stuck => expect outcome.steps == history.size - 1 and last.state.size == 1
    :endless(_) => expect history.size == 151
    :undecided => {
      expect history.size > limit + 1
      for step in 1..=limit { expect not history[..step].has(history[step]) }
    }
  }
}

// The direction of a march that's shown by two of these configurations, as the Busy Beaver
// Challenge defines one. At both there are only blanks ahead of the head. The state is the same,
// and so is the tape behind the head, as far back as the head went between them.
fn plain_march(history: [Snapshot]) -> Int? {
  for direction in [-1, 1] {
    at_the_edge = history.map(now => now.marks.all((cell, _) => (cell - now.head) * direction <= 0))
    for since, first in history {
      var depth = 0
      for until in since + 1..history.size {
        second = history[until]
        gain = (second.head - first.head) * direction
        depth = max(depth, -gain)
        if gain <= 0 or first.state != second.state { continue }
        if not at_the_edge[since] or not at_the_edge[until] { continue }
        if first.behind(direction, depth) == second.behind(direction, depth) { return direction }
      }
    }
  }

  none
}

fn Snapshot.behind(self, direction: Int, depth: Int) -> List<Char> {
  List.filled_by(depth + 1, distance => @marks.get(@head - distance * direction) else '_')
}

test "every march that a plain search finds is found, and in the same direction" {
  var directions = List<Int>()
  for seed in 0..600 {
    setup = random_setup(u64(seed))
    limit = 1 + seed % 50
    direction = plain_march(plain_history(setup, limit)) else continue
    expect Outcome.of(setup, limit).ending is :endless(lap) and lap.shift.sign() == direction
    directions.push(direction)
  }

  for side in [-1, 1] {
    expect directions.count(direction => direction == side) > 100
  }
}
