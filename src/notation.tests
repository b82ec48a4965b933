fn rule_mistake(text: Str) -> Text {
  _ = parse_rule(text) catch mistake { return mistake.message }
  ""
}

test "a rule is read however it's spaced, and written tidily" {
  rule = parse_rule("  carry  1 ->\t# l done ")
  expect rule == Rule { state: "carry", reads: '1', writes: '#', move: :left, next: "done" }
  expect rule_text(rule) == "carry 1 -> # L done"
}

test "names and symbols needn't be ASCII" {
  expect rule_text(parse_rule("q₀ ▷ -> é S accept")) == "q₀ ▷ -> é S accept"
}

test "a mistake in a rule is explained" {
  expect rule_mistake(each("", "a 1 ->", "a 1 0 L a", "a 1 -> 0 L a b")).starts_with("Write STATE")
  expect rule_mistake("a 11 -> 0 L a") == "A symbol is one character."
  expect rule_mistake("a 1 -> 0 up a").starts_with("A move is")
  expect rule_mistake("halt 1 -> 0 L a") == "halt is a final state, so it has no rules."
  expect rule_mistake("a 1 -> 0 L \x1b[2J").contains("visible")
  expect rule_mistake(each("a 字 -> 0 L a", "a 1 -> \x07 L a")).contains("one column")
}

test "each kind of example reads back as it was written" {
  text = each("ab -> accept", "_ -> reject", "1 -> halt _", "1_1 -> halt 11", "-> -> endless")
  expect example_text(parse_example(text)) == text
}

test "a misspelled result isn't taken for a tape" {
  text = each("1 -> acept", "1 -> 10", "1 -> endless 1", "1 accept", "-> accept", "1 -> halt 1 1")
  expect parse_example(text) fails Mistake { .. }
}

test "a step limit is checked" {
  expect parse_step_limit(" 1 ") == 1 and parse_step_limit("1,000,000") == 1_000_000
  expect parse_step_limit(
    each("", "0", "-5", "1000001", "99999999999999999999", "ten")
  ) fails Mistake { .. }
}

// These are a zero-width space, a soft hyphen, a word joiner, a byte-order mark and a Hangul
// filler. Text that's pasted from a web page or a PDF can have any of them.
test "an invisible character is refused in a name, a symbol or a tape" {
  hidden = each("\u{200b}", "\u{ad}", "\u{2060}", "\u{feff}", "\u{ffa0}")
  rule = each("a 1 -> 1 R halt{hidden}", "{hidden} 1 -> 1 R a", "a 1 -> {hidden} R a")
  expect rule_mistake(rule).contains("visible")
  expect parse_example("1{hidden}1 -> halt") fails Mistake { .. }
}

test "an invisible character in a name is pointed out" {
  expect rule_mistake("a 1 -> 1 R halt\u{200b}").ends_with("not U+200B.")
}

fn goal_mistake(text: Str) -> Text {
  _ = parse_goal(text) catch mistake { return mistake.message }
  ""
}

test "each kind of goal reads back as it was written" {
  text = each(
    "_ -> halt _",
    "$w a ~w -> accept",
    "~w -> endless",
    "$w 0 1^n -> halt $w _ _^n 0^n",
    "$a $b x^c x^d ~a -> reject",
    "$ ~ ^ - > $^n ^^n -> accept",
  )
  expect goal_text(parse_goal(text.replace(" ", " \t"))) == text
}

test "a mistake in a goal is explained" {
  (text, reason) = each(
    ("", "Write PATTERN"),
    ("a accept", "Write PATTERN"),
    ("-> accept", "needs a pattern"),
    ("a ->", "needs a result"),
    ("a -> acept", "A result begins"),
    ("ab -> accept", "A part is"),
    ("a -> halt ab", "A part is"),
    ("a -> halt -> a", "A part is"),
    ("a _ b -> accept", "no blank"),
    ("_ _ -> accept", "no blank"),
    ("_^n -> accept", "no blank"),
    ("a^2 -> accept", "a to z"),
    ("$W -> accept", "a to z"),
    ("a^n $n -> accept", "both a count and a word"),
    ("$w -> halt a^w", "both a count and a word"),
    ("a^n -> halt ~n", "both a count and a word"),
    ("$w -> halt $v", "the pattern doesn't"),
    ("$w -> endless $w", "no final tape"),
    ("$a $b $c $d $e -> accept", "at most 4"),
    ("字^n -> accept", "one column"),
    ("a -> halt \u{200b}", "visible"),
  )
  expect goal_mistake(text).contains(reason)
}

fn tape_set_mistake(text: Str) -> Text {
  _ = parse_tape_set(text) catch mistake { return mistake.message }
  ""
}

test "a mistake in the tapes is explained" {
  expect tape_set_mistake(each("", "ab", "a b 2")).starts_with("Write SYMBOLS LENGTH")
  expect tape_set_mistake(each("ab 16", "0123456789 20")) == "That's more than 100,000 tapes."
  expect tape_set_mistake(each("a 21", "a -1", "a b", "a 99999999999999999999")).contains("0 to 20")
  expect tape_set_mistake(each("aa 2", "aba 0")).contains("only once")
  expect tape_set_mistake(each("a_ 2", "_ 0")).contains("blank")
  expect tape_set_mistake("a字 2").contains("one column")
}
