import ./example { Example }
import ./helpers { short_setup }
import ./machine { Rule }
import ./bench_text

fn report_of(rules: Str, inputs: [Str]) -> Report {
  examples = inputs.map(input => Example { input: input.char_list(), expected: :endless })
  Report.of(Bench { machine: short_setup(rules).machine, examples })
}

fn Report.missing_names(self) -> Text {
  @missing.map(slot => "{slot.state}{slot.symbol}").join(" ")
}

test "an empty bench lacks a rule for its start state on a blank" {
  expect Report.of(Bench.new()).missing_names() == "start_"
}

test "a state that's only entered, and a symbol that's only written or given, need rules too" {
  report = report_of("a1xRb", ["0"])
  expect report.states == ["a", "b"] and report.symbols == "01x_".char_list()
  expect report.missing_names() == "a0 ax a_ b0 b1 bx b_"
}

test "a final state needs no rules" {
  var bench = Bench.new()
  bench.machine.set(Rule { state: "start", reads: '_', writes: '_', move: :stay, next: "accept" })
  expect Report.of(bench).missing.is_empty()
}

test "the missing rules that the most examples needed come first" {
  expect report_of("a11Rb", ["11", "1", "1"]).missing_names() == "b_ b1 a_"
}

test "a rule is unused until some example applies it, even one that never stops" {
  rules = "a00Ra a11Ra a__Ra"
  expect report_of(rules, []).unused == [0, 1, 2]
  expect report_of(rules, ["11"]).unused == [0]
  expect report_of(rules, ["11", "0"]).unused.is_empty()
}

test "a rule that's only applied late in an endless run's lap isn't unused" {
  // The lap has six steps, and the last rule is for a symbol that never comes up.
  expect report_of("a_1Rb b_1Rc c__Ld d1_Le e1_Sf f__Sa a22Ra", [""]).unused == [6]
}

test "a revised report is the same as a new one" {
  file = "limit 9\nrule a 1 -> 1 R a\nrule a 0 -> 0 S halt\nexample 11 -> halt\nexample 0 -> halt\n"
  edited = each(
    file + "goal $w -> halt",
    file + "example 2 -> halt",
    file + "start b",
    file.replace("example 11 -> halt\n", ""),
    file.replace("0 -> halt", "0 -> accept"),
    file.replace("limit 9", "limit 1"),
    file.replace("1 R a", "1 L a"),
  )
  bench = bench_text.parse(edited)
  expect Report.of(bench_text.parse(file)).revised(bench) == Report.of(bench)
}
