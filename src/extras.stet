// What a bench's file has besides the bench, and a save has to keep: its comments, and a `start`
// line that the machine could do without.
import ./bench { Bench }
import ./bench_text
import ./comments { Comments }
import ./version { Version }

pub type Extras { comments: Frozen<Comments>, has_start_line: Bool }

// `file` holds the bench of `version`.
pub fn Extras.of(file: Str, version: Version) -> Extras {
  Extras.new(file, Comments.of(file, version))
}

// For a file that still has a bench that's known, so that a deleted line keeps its comment.
pub fn Extras.reread(self, file: Str, version: Version) -> Extras {
  Extras.new(file, @comments.reread(file, version))
}

fn Extras.new(file: Str, take comments: Comments) -> Extras {
  Extras { comments: Frozen.of(comments), has_start_line: bench_text.has_start_line(file) }
}

// A `start` line that a save has had to add stays.
pub fn Extras.note_save(edit self, bench: Bench) {
  if bench_text.needs_start_line(bench) { @has_start_line = true }
}

pub fn Extras.text_for(self, version: Version) -> Text {
  @comments.text_for(version, keeps_start: @has_start_line)
}
