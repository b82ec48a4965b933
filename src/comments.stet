// The comments in a bench's file, and where they go when it's written again. They're no part of a
// Bench, so nothing that runs or judges a machine can see them, and undo can't lose one.
import ./bench_text { is_comment }

// Each run of comments is a Text, with a newline after each of its lines.
pub type Comments { top: Text = "", entries: List<Entry> = [], bottom: Text = "" }

// A line that isn't a comment, and the comments that go with it.
type Entry { line: Text, above: Text, below: Text = "" }

pub fn Comments.of(file: Str) -> Comments {
  lines = bench_text.lines(file)
  var comments = Comments {}, run = "", follows_entry = false
  if not lines.any(line => is_comment(line)) { return comments }

  for line in lines {
    if is_comment(line) {
      run.add("{line}\n")
      continue
    }

    if comments.entries.is_empty() and comments.top.is_empty() { swap(edit comments.top, edit run) }
    words = line.words().list()
    if not words.is_empty() {
      comments.entries.push(Entry { line: words.join(" "), above: replace(edit run, "") })
    } else if follows_entry {
      comments.entries[comments.entries.size - 1].below = replace(edit run, "")
    }

    follows_entry = not words.is_empty()
  }

  if comments.entries.is_empty() { comments.top.add(run) } else { comments.bottom = run }
  comments
}

// `text` is a bench in the standard layout, and needn't be the one that the comments came with.
pub fn Comments.added_to(self, text: Str) -> Text {
  if @entries.is_empty() { return @top + text }

  lines = text.lines()
  var before: List<Text> = List.filled(lines.size + 1, "")
  for index, place in places(@entries, lines) {
    before[place.start].add(@entries[index].above)
    before[place.end].add(@entries[index].below)
  }

  var file = copy @top
  for index, line in lines { file.add("{before[index]}{line}\n") }
  file + before[lines.size] + @bottom
}

// The lines that an entry has become. There's one, or none if it was deleted.
data Place { start: Size, end: Size }

// An entry that's no longer there follows the previous one of its kind. If a new line of that kind
// is in that place, it's taken to be the same entry, rewritten.
fn places(entries: [Entry], lines: [Str]) -> List<Place> {
  found = find_lines(entries, lines)
  var taken = Set.of(found.filter_map(index => index))
  var ends = Map<Text, Size>(), placed = List<Place>()
  for index, entry in entries {
    kind = kind_of(entry.line)
    start = found[index]
      else ends.get(kind)
      else lines.find_where(line => kind_of(line) == kind)
      else placed.last()?.end
      else 0
    has_line = found[index] is not none
      or (start < lines.size and kind_of(lines[start]) == kind and not taken.has(start))
    end = if has_line { start + 1 } else { start }
    if has_line { taken.add(start) }
    ends[kind] = end
    placed.push(Place { start, end })
  }

  placed
}

// Gives each entry a line of its own, if there's one that's the same, or else one that's the same
// up to its arrow.
fn find_lines(entries: [Entry], lines: [Str]) -> List<Size?> {
  var found: List<Size?> = List.filled(entries.size, none)
  for is_exact in [true, false] {
    taken = Set.of(found.filter_map(index => index))
    var free = Map<Text, List<Size>>()
    for index, line in reverse lines {
      if not taken.has(index) { free.get_or_insert(key_of(line, is_exact), []).push(index) }
    }

    for index, entry in entries {
      if found[index] is none and edit free.get(key_of(entry.line, is_exact)) is some(alike) {
        found[index] = alike.pop()
      }
    }
  }

  found
}

fn key_of(line: Str, is_exact: Bool) -> Str {
  if is_exact { line } else { line.cut_text(" -> ").0 }
}

fn kind_of(line: Str) -> Str { line.cut(' ').0 }
