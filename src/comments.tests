import random
import ./bench_text { format, parse }

const samples = embed "../samples/"

// What a save writes when `file` has been loaded over `earlier`, and that's undone. It has to guess
// which line is which.
fn rewritten(file: Str, earlier: Str) -> Text {
  version = Version.new(parse(earlier))
  Comments.of(file, version.rewritten(parse(file))).text_for(version, keeps_start: true)
}

test "comments that were added anywhere in the standard layout are written back in place" {
  var rng = random.new(u64(each(0..50)))
  for (_, bytes) in samples {
    var file = ""
    for line in bytes.utf8_lossy().lines() + [""] {
      while rng.below(3) == 0 { file.add(" \t".repeat(rng.below(2)) + "#{file.size} \n") }
      file.add("{line}\n")
    }

    file.truncate(file.size - 1)
    expect rewritten(file, file) == file
  }
}

test "a file in another layout keeps its heading, and each comment goes with its line" {
  file = "\u{feff}\n# Ada\r\n# Exercise 3\r\n\r\n" + """
    # the short one
    example   1 -> halt

    # a scans

    rule a 1 -> 1 r a
    # rule a 0 -> 0 R a

    # it's quick
    limit 1,000
    # the end
    """
  expect rewritten(file, file) == """
    # Ada
    # Exercise 3
    start a
    # it's quick
    limit 1000

    # a scans
    rule a 1 -> 1 R a
    # rule a 0 -> 0 R a

    # the short one
    example 1 -> halt
    # the end

    """
}

test "a file with nothing but comments keeps them at the top" {
  expect rewritten("# Ada\n\n# To do", "limit 5") == "# Ada\n# To do\nstart start\nlimit 5\n\n\n"
}

// Spells out "A 1a 2r" as a comment and two examples: 1 -> accept, and 2 -> reject. A dash is an
// empty line.
fn examples_file(words: Str) -> Text {
  lines = words.words().map(word => match word.char_list() {
    [input, stop] => "example {input} -> {if stop == 'a' { "accept" } else { "reject" }}\n"
    ['-'] => "\n"
    else => "# {word}\n"
  })

  "start s\nlimit 9\n\nrule s 1 -> 1 R s\n\n{lines.join("")}\ntapes 1 1\n"
}

test "undoing a reload puts a comment with the likeliest line, or leaves it where it was" {
  expected = each(
    "A 1r B 2r 3r C",  // Each result is changed.
    "A 4a B 5a 6a C",  // So is each tape.
    "B 2a A 1a 3a C",
    "A B 2a 3a C",
    "A B 2r 3a C",
    "A 1a B 3a C",
    "A 1a B 2a C",
    "A 1a B 2a 3a C - 4a",
    "4a A 1a B 2a 3a C",
  )
  edited = examples_file(expected)
  expect rewritten(examples_file("A 1a B 2a 3a C"), edited) == edited
}

test "lines that are alike keep their own comments" {
  (before, after) = each(("A 1a B 1a", "A 1a B 1a 2a"), ("A 1a B 1r", "A B 1r"))
  expect rewritten(examples_file(before), examples_file(after)) == examples_file(after)
}

// Its lines are in any order, and often repeat. Its comments all differ.
fn random_file(edit rng: random.Rng) -> List<Text> {
  var lines = List<Text>()
  for line in ["start b", "limit 7", "tapes #1 2", "rule a # -> 1 R a", "rule b 1 -> # l a"] {
    if rng.below(2) == 0 { lines.push(line) }
  }

  for number in 0..rng.below(20) {
    lines.push(match rng.below(6) {
      0 => " ".repeat(rng.below(2))
      1 => "example {rng.below(3)} -> halt {rng.below(2)}"
      2 => "goal {rng.below(3)} -> halt {rng.below(2)}"
      3 => "\t# example {number} -> halt "
      else => "#{number}"
    })
  }

  rng.shuffle(edit lines)
  lines
}

test "whatever the bench becomes, each comment is kept once, and only empty lines after them are added" {
  var rng = random.new(u64(each(0..2000)))
  file = random_file(edit rng)
  standard = format(parse(random_file(edit rng).join("\n")))
  lines = rewritten(file.join("\n"), standard).lines().map(line => copy line)
  expect lines.filter(line => line.trim().starts_with("#")).sorted()
    == file.filter(line => line.trim().starts_with("#")).sorted()

  expect lines.filter(line => is_entry(line))
    == standard.lines().filter(line => is_entry(line)).map(line => copy line)

  // Between two lines of the bench, the layout's own empty lines are all there, and any other
  // follows a comment.
  usual = standard.lines().split_where(line => is_entry(line)).map(gap => gap.size)
  for index, gap in lines.split_where(line => is_entry(line)) {
    added = gap.count(line => line.is_empty()) - usual[index]
    expect 0 <= added <= gap.chunks_by(line => line.is_empty()).count(run => not run[0].is_empty())
  }
}

fn is_entry(line: Str) -> Bool { not line.is_empty() and not line.trim().starts_with("#") }
