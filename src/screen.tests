// Reads a frame as the student sees it, with its styles.
import extra/tui { Color, Frame, Style }

pub data Glyph { char: Char, style: Style }

pub type Grid = List<List<Glyph>>

// Every character has to be one column wide.
pub fn grid(frame: Frame) -> Grid {
  frame.runs().map(runs => {
    var row = List<Glyph>()
    for run in runs {
      for char in run.text.chars { row.push(Glyph { char, style: run.style }) }
    }

    row.grow_to(frame.columns, Glyph { char: ' ', style: Style {} })
    row
  })
}

pub fn text_of(glyphs: [Glyph]) -> Text { Text.from_chars(glyphs.map(glyph => glyph.char)) }

// A color is written as its initial, or as a dot if it's the terminal's own.
pub table initial(color: Color) -> Char {
  :usual   => '.'
  :red     => 'R'
  :cyan    => 'c'
  :yellow  => 'y'
  :magenta => 'm'
  :green   => 'g'
  :blue    => 'b'
  else     => '?'
}

// The colors that a strip shows, with two lines for each row. Its pointer's column is left out.
pub fn pixels(strip: Grid) -> List<Text> {
  var lines = List<Text>()
  for row in strip {
    halves = row[1..].map(glyph => glyph.halves())
    lines.push(Text.from_chars(halves.map(((upper, _)) => upper)))
    lines.push(Text.from_chars(halves.map(((_, lower)) => lower)))
  }

  lines
}

fn Glyph.halves(self) -> (Char, Char) {
  // Ink in the terminal's own color would show, so it isn't a blank.
  ink = if @style.color is :usual { '?' } else { initial(@style.color) }
  paper = initial(@style.background)
  match @char {
    '█' => (ink, ink)
    '▀' => (ink, paper)
    '▄' => (paper, ink)
    ' ' => (paper, paper)
    else => ('?', '?')
  }
}
