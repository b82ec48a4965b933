import random
import ./bench_text
import ./helpers { random_setup }
import ./look
import ./notation
import ./plain_goal { plain_example, plain_tapes, random_goal }
import ./report { Report }
import ./student { increment }

fn finished(bench: Bench) -> Trial {
  var trial = Trial.of(bench) else panic("there's nothing to try")
  while not trial.is_done() { trial.try_next() }
  trial
}

fn Trial.counts(self) -> List<Size> { [@tried, @passed, @failed, @undecided, @skipped] }

fn Trial.lines(self) -> List<Text> {
  @listed.map(finding => notation.example_text(finding.example))
}

test "there's nothing to try without goals or tapes" {
  expect Trial.of(bench_text.parse(each("", "tapes ab 2", "goal $w -> accept"))) is none
}

test "the increment sample fails on the tapes that are all ones" {
  goals = "goal $w 0 1^n -> halt $w 1 0^n\ngoal 1 1^n -> halt 1 0 0^n\ntapes 01 4"
  trial = finished(bench_text.parse(increment + goals))
  expect trial.counts() == [31, 26, 4, 0, 1]
  expect trial.lines()
    == ["1 -> halt 10", "11 -> halt 100", "111 -> halt 1000", "1111 -> halt 10000"]
  expect trial.listed.all(finding => look.got_text(finding.got) == "stuck at carry _")
}

test "a goal that fits several ways has its first part as short as possible" {
  rules = "rule a 1 -> 1 S halt\nrule a _ -> _ S halt\n"
  trial = finished(bench_text.parse(rules + "goal 1^m 1^n -> halt 1^m\ntapes 1 2"))
  expect trial.counts() == [3, 1, 2, 0, 0] and trial.lines() == ["1 -> halt _", "11 -> halt _"]
}

test "all of many failures are counted, and the first hundred are listed" {
  trial = finished(bench_text.parse("""
    rule s a -> a S accept
    rule s b -> b S reject
    rule s _ -> _ S accept
    goal a^n b^n -> accept
    goal $w -> reject
    tapes ab 15
    """))
  expect trial.counts() == [65_535, 32_775, 32_760, 0, 0] and trial.listed.size == 100
  expect trial.lines()[..4] == ["a -> reject", "aa -> reject", "aaa -> reject", "aab -> reject"]
}

// Writes out every tape as an example, and expects the bench's report to say what the trial does.
fn expect_same_as_examples(take bench: Bench, tapes: [Text]) {
  trial = finished(bench)
  var by_goal: List<Size> = List.filled(bench.goals.size, 0)
  for tape in tapes {
    for index, goal in bench.goals {
      line = plain_example(notation.goal_text(goal), tape) else continue
      bench.examples.push(notation.parse_example(line))
      by_goal[index] += 1
      break
    }
  }

  report = Report.of(bench)
  rows = List.filled_by(bench.examples.size, index => {
    (example, outcome) = (bench.examples[index], report.outcomes[index])
    (report.verdict(index), example, example.got(outcome), outcome.steps)
  })

  passed = rows.count(row => row.0 is :passed)
  failed = rows.filter(row => row.0 is :failed)
  undecided = rows.filter(row => row.0 is :undecided)
  expect trial.counts() == [tapes.size, passed, failed.size, undecided.size, tapes.size - rows.size]
  expect trial.by_goal == by_goal
  expect trial.listed.map(row => (row.verdict, row.example, row.got, row.steps))
    == failed.first_items(100) + undecided.first_items(100)
}

test "each tape does in a trial as it would as an example" {
  seed = u64(each(0..150))
  var rng = random.new(seed)
  bench = Bench {
    machine: random_setup(seed).machine,
    step_limit: 1 + rng.below(20),
    goals: List.filled_by(1 + rng.below(4), _ => notation.parse_goal(random_goal(edit rng, "12"))),
    tapes: notation.parse_tape_set("21 3"),
  }

  expect_same_as_examples(bench, plain_tapes("21", 3))
}

test "a hundred failures are listed before a hundred undecided tapes, whichever came first" {
  symbols = each("ab", "ba")
  rules = "limit 1\nrule s a -> a R t\nrule t a -> a R t\nrule t b -> b R t\n"
  bench = bench_text.parse("{rules}goal $w -> accept\ntapes {symbols} 7")
  expect finished(bench).listed.size == 200
  expect_same_as_examples(bench, plain_tapes(symbols, 7))
}
