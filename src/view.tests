import system { FakeDisk }
import extra/tui
import ./bench { Bench }
import ./bench_text
import ./example { Example }
import ./helpers { plain_history, random_setup }
import ./screen { grid, text_of }
import ./student { Student, clear_line, down, fates, increment, left, right, up }

with Fs, Disk, FileInfo, FileControl = FakeDisk.new()

test "the first screen has the table, and says which examples pass" {
  var student = Student.new(increment)
  screen = student.screen()
  expect screen.contains("▸ right 0 R right 1 R right _ L carry")
  expect screen.contains("carry 1 S halt 0 L carry missing")
  expect screen.contains("2 of 3 pass")
  expect screen.contains("✓ pass 1011 halt 1100 halt 1100 8")
  expect screen.contains("✗ fail 111 halt 1000 stuck at carry _ 7")
}

test "endless runs are told apart from one that reached the step limit" {
  var student = Student.new(fates)
  screen = student.screen()
  expect screen.contains("✓ pass r endless endless: repeats")
  expect screen.contains("✓ pass m endless endless: marches")
  expect screen.contains("? undecided c endless step limit reached 10,000")
  expect screen.contains("3 of 4 pass")
}

test "the cursor stops at the table's edges, and a large table scrolls with it" {
  var student = Student.new(fates)
  expect not student.press(up + left).contains("pong")
  student.press(right.repeat(20) + down.repeat(20))
  expect student.highlighted() == "1 L ping"
}

fn arrows(screen: Str) -> Text {
  Text.from_chars("←→↑↓".char_list().filter(arrow => screen.contains("{arrow}")))
}

test "arrows point to just the parts of the table that don't fit" {
  rules = List.filled_by(10, digit => "rule q{digit} {digit} -> {digit} R halt")
  var student = Student.new(rules.join("\n"))
  expect arrows(student.screen()) == "→↓"
  expect arrows(student.press(down.repeat(9) + right.repeat(10))) == "←↑"
}

test "a screen of any size can be drawn" (columns: u8, rows: u8) {
  var student = Student.new(increment)
  student.session.resize((Int(columns), Int(rows)))
  student.press(down + right)
  student.press("\t{down}\r")
  expect student.app().replay?.example == 1
  student.press(left + ">")
}

test "missing and unused rules are listed" {
  var student = Student.new("rule a 0 -> 0 R a\nrule a 1 -> 1 R a\nexample 1 -> halt")
  screen = student.screen()
  expect screen.contains("Missing rules: 1") and screen.contains("a _ needed by 1 example")
  expect screen.contains("Unused rules: 1") and screen.contains("a 0 -> 0 R a")
}

test "? explains the keys, on either screen" {
  var student = Student.new(increment)
  before = student.press(each("", "d\t\r"))
  expect before.contains("? help q quit")
  expect student.press("?").contains("r reload the file")
  expect student.press("?") == before
}

test "each missing rule says how many examples needed it, and the most needed is first" {
  examples = ["11", "1", "1", "0"].map(input => "example {input} -> halt").join("\n")
  var student =
    Student.new("rule a 1 -> 1 R b\nrule a 0 -> 0 S halt\nrule b 0 -> 0 R b\n{examples}")
  screen = student.screen()
  expect screen.contains("Missing rules: 3") and screen.contains("Unused rules: 1")
  listed = screen.lines().last_items(5)[..3].map(line => line.split_text("│").list()[1].trim())
  expect listed == ["b _ needed by 2 examples", "b 1 needed by 1 example", "a _"]
}

test "a run that stopped in the wrong state says which" {
  var student = Student.new("rule a 1 -> 1 S reject\nexample 1 -> accept")
  expect student.screen().contains("✗ fail 1 accept reject 1")
}

test "the table shows unused rules in yellow, and needed ones in red" {
  var student = Student.new("rule a 0 -> 0 L a\nrule a 1 -> 1 R a\nexample 1 -> halt")
  row = grid(student.frame())[2]
  expect text_of(row.filter(glyph => glyph.style.color is :yellow)).trim() == "0 L a"
  expect text_of(row.filter(glyph => glyph.style.color is :red)).trim() == "missing"
}

test "a table that's scrolled sideways has each rule under its own symbol" {
  symbols = "0123456789".char_list()
  var student = Student.new(symbols.map(symbol => "rule a {symbol} -> {symbol} R a").join("\n"))
  for symbol in symbols {
    rows = grid(student.frame())
    column = rows[2].find_where(glyph => glyph.style.reverse) else panic("there's no cursor")
    expect rows[1][column].char == symbol and student.highlighted() == "{symbol} R a"
    student.press(right)
  }
}

test "the list of unused rules names just those" {
  var student =
    Student.new("rule a 0 -> 0 R a\nrule a 1 -> 1 L a\nrule a 2 -> 2 S a\nexample 0 -> halt")
  listed = student.screen().lines().filter(line => line.contains(" -> "))
  expect listed.map(line => line.split_text("│").list()[3].trim())
    == ["a 1 -> 1 L a", "a 2 -> 2 S a"]
}

// Unlike `Student.highlighted`, this keeps the spaces at its end.
fn whole_highlight(frame: tui.Frame) -> Text {
  frame.runs().flat_map(runs => runs.filter(run => run.style.reverse)).map(run => run.text).join("")
}

fn three_rules_to(state: Str) -> Student {
  Student.new(["0", "1", "_"].map(symbol => "rule a {symbol} -> 1 R {state}").join("\n"))
}

test "the highlight covers exactly a rule that has a double-width name, on each place" {
  var student = three_rules_to("繰り上がり")
  student.press(right.repeat(each(0..3)))
  expect whole_highlight(student.frame()) == "1 R 繰り上がり"
}

test "the highlight is as wide as for plain letters, whatever a name is written in" {
  // These are wide, have a mark that takes no room, or are made of several characters.
  name = each("繰", "x繰", "e\u{301}", "ก็", "🙂", "👍🏽", "🇳🇴").repeat(each(1, 4, 20))
  var student = three_rules_to(name), plain = three_rules_to("x".repeat(tui.display_width(name)))
  for keys in ["", right, right, down] {
    student.press(keys)
    plain.press(keys)
    expect tui.display_width(whole_highlight(student.frame()))
      == tui.display_width(whole_highlight(plain.frame()))
  }
}

test "while an example is undecided, rules are only called unused within the limit" {
  var student = Student.new("""
    limit 3
    rule a 1 -> 1 R a
    rule a _ -> _ S halt
    rule a 0 -> 0 S reject
    example 11111 -> halt
    example 1111 -> halt
    """)
  screen = student.screen()
  expect screen.contains("Unused within the limit: 2")
  expect screen.contains("a _ -> _ S halt") and screen.contains("a 0 -> 0 S reject")
  expect student.press("l{clear_line}5\r").contains("Unused within the limit: 1")
  expect student.press("l{clear_line}6\r").contains("Unused rules: 1")
}

test "an empty list of unused rules keeps its title, even with an undecided example" {
  var student = Student.new(fates)
  expect student.screen().contains("Unused rules: 0")
}

test "no example ever applies a rule that's listed under Unused rules" {
  seed = each(0..300)
  setup = random_setup(u64(seed))
  examples = [setup.input, ['1']].map(input => Example { input, expected: :endless })
  bench = Bench { machine: setup.machine, examples, step_limit: 1 + seed % 12 }
  var student = Student.new(bench_text.format(bench))
  student.session.resize((80, 100))
  screen = student.screen()
  expect screen.contains("Unused rules: ") != screen.contains("Unused within the limit: ")
  if screen.contains("Unused within the limit: ") { return }

  for example in examples {
    for now in plain_history(bench.setup(example), 100) {
      expect not screen.contains("{now.state} {now.marks.get(now.head) else '_'} -> ")
    }
  }
}

test "the longer title keeps its number at 60 columns" {
  count = each(1, 10, 100)
  rules = List.filled_by(count, index => "rule q{index} _ -> _ S halt").join("\n")
  var student = Student.new("limit 1\nrule a 1 -> 1 R a\n{rules}\nexample 11 -> halt")
  student.session.resize((60, each(10, 24)))
  expect student.press("\t\t\t").contains("Unused within the limit: {count} ")
}

test "the help says that an undecided example may need an unused rule" {
  var student = Student.new(increment)
  student.session.resize((each(60, 80), 24))
  expect student.press("?").contains("An undecided example may still need these.")
}

test "the help explains goals, and fits in 24 rows" {
  var student = Student.new(increment)
  student.session.resize((each(60, 80), 24))
  screen = student.press("g?")
  expect screen.contains("g goals")
  for line in help.lines().last_items(7) { expect screen.contains(line.words().list().join(" ")) }
}
