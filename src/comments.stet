// The comments in a bench's file, and where they go when it's written again. They're no part of a
// Bench, so nothing that runs or judges a machine can see them, and undo can't lose one.
import ./bench_text { Kind, is_comment }
import ./version { Version }

// `version` has a place for every line that a comment goes with.
pub type Comments { all: List<Comment>, version: Version }

data Comment { place: Place, text: Text }

// `number` is the one that the version's Order gives the line.
data LineId { kind: Kind, number: Size }

type Place = top | above(LineId) | below(LineId) | bottom

// `file` holds the bench of `version`.
pub fn Comments.of(file: Str, version: Version) -> Comments {
  Comments { all: read_comments(file, version), version }
}

fn read_comments(file: Str, version: Version) -> List<Comment> {
  lines = bench_text.lines(file)
  var comments = List<Comment>(), run = List<Str>(), previous: LineId? = none
  var is_opening = true
  for index, id in identify(lines, version) {
    if is_comment(lines[index]) {
      run.push(lines[index])
      continue
    }

    if place_of(is_opening and comments.is_empty(), previous, id) is some(place) {
      comments.extend(run.map(text => Comment { place, text }))
      run.clear()
    }

    previous = id
    if id is not none { is_opening = false }
  }

  comments + run.map(text => Comment { place: if is_opening { :top } else { :bottom }, text })
}

// Says which of the version's lines each is. A comment or an empty line is none.
fn identify(lines: [Str], version: Version) -> List<LineId?> {
  var counts = Map<Kind, Size>()
  lines.map(line => {
    kind = try bench_text.kind_of(line)
    index = counts.get(kind) else 0
    counts[kind] = index + 1
    LineId { kind, number: version.order_of(kind).present[index] }
  })
}

// Where the comments between two lines belong. A line that's empty has no id.
fn place_of(is_heading: Bool, previous: LineId?, next: LineId?) -> Place? {
  if is_heading { return :top }
  if next is some(id) { return :above(id) }
  :below(try previous)
}

// Takes the comments that `file` has now. A deleted line's comment reads as a neighbor's, so each
// run of comments that's still as it was written keeps the places that it had.
pub fn Comments.reread(self, file: Str, version: Version) -> Comments {
  whole = @with_places(version)
  as_meant = @in_order(whole)
  as_read = read_comments(@text_for(whole, bench_text.has_start_line(file)), whole)
  var written = Map<Place, List<Comment>>()
  for index, comment in as_read {
    written.get_or_insert(comment.place, []).push(as_meant[index])
  }

  var all = List<Comment>()
  for place, run in read_comments(file, whole).group_by(comment => comment.place) {
    earlier = written.get(place) else []
    all.extend(if text_of(earlier) == text_of(run) { earlier } else { run })
  }

  Comments { all, version: whole }
}

// A comment's line may be newer than `version`, which then needs a place for it.
fn Comments.with_places(self, version: Version) -> Version { version.keeping_places_of(@version) }

fn Comments.in_order(self, version: Version) -> List<Comment> {
  runs = @all.group_by(comment => comment.place)
  var places: List<Place> = [:top]
  for kind in Kind.all {
    for number in version.order_of(kind).all {
      id = LineId { kind, number }
      places.extend([:above(id), :below(id)])
    }
  }

  (places + [:bottom]).flat_map(place => copy runs.get(place) else [])
}

fn text_of(comments: [Comment]) -> Text { comments.map(comment => "{comment.text}\n").join("") }

// The bench in the standard layout, with these comments.
pub fn Comments.text_for(self, version: Version, keeps_start: Bool) -> Text {
  if @all.is_empty() { return bench_text.format(version.bench, keeps_start) }

  runs = @all.group_by(comment => comment.place)
  whole = @with_places(version)
  body = bench_text.lay_out(version.bench, keeps_start, (edit file, kind, entries) => {
    order = whole.order_of(kind)
    indexes = order.indexes()
    for number in order.all {
      id = LineId { kind, number }
      if runs.get(:above(id)) is some(run) { file.add(text_of(run)) }
      if indexes[number] is some(index) and entries.get(index) is some(entry) {
        bench_text.write_line(edit file, kind, entry)
      }

      // The empty line is what ties these to the line above.
      if runs.get(:below(id)) is some(run) { file.add("{text_of(run)}\n") }
    }
  })

  text_of(runs.get(:top) else []) + body + text_of(runs.get(:bottom) else [])
}
