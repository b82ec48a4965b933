import random
import ./notation
import ./plain_goal { plain_example, random_goal }

fn expected_of(goal: Str, tape: Str) -> Text {
  example = notation.parse_goal(goal).example_for(tape.char_list()) else return "no fit"
  notation.expectation_text(example.expected)
}

test expected_of {
  "_ -> accept", ""                              => "accept"
  "_ -> accept", "a"                             => "no fit"
  "a -> endless", "aa"                           => "no fit"
  "$ ~ ^ -> accept", "$~^"                       => "accept"
  "a^n b^n -> accept", ""                        => "accept"
  "a^n b^n -> accept", "aabb"                    => "accept"
  "a^n b^n -> accept", "aab"                     => "no fit"
  "$w ~w -> accept", "abba"                      => "accept"
  "$w ~w -> accept", "abab"                      => "no fit"
  "~w -> halt $w _ ~w", "abb"                    => "halt bba_abb"
  "$w 0 1^n -> halt $w 1 0^n", "10011"           => "halt 10100"
  "1^m 1^n -> halt 1^m", "11"                    => "halt _"
  "$u a $v a $w -> halt $u _ $v _ $w", "babbaab" => "halt b_bb_ab"
}

test "an example with empty tapes reads back as it was" {
  example = notation.parse_goal("$w -> halt $w").example_for([])
  expect example == notation.parse_example("_ -> halt _")
}

test "a pattern may have any number of parts" {
  expect expected_of("$w ".repeat(100_000) + "a -> accept", "a") == "accept"
}

test "a goal expects what a plain search says" {
  var rng = random.new(u64(each(0..400)))
  text = random_goal(edit rng, "ab")
  goal = notation.parse_goal(text)
  for _ in 0..12 {
    tape = List.filled_by(rng.below(6), _ => Char("aab"[rng.below(3)]))
    expect goal.example_for(tape).map(example => notation.example_text(example))
      == plain_example(text, Text.from_chars(tape))
  }
}
