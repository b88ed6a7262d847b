// A list of drawings, with blank lines between them.
import ./grid { Square }
import ./shape { Shape, is_marked, looks_empty }

// `source` names the list, and `line` is the line of the shape's first square, counting from 1.
pub data Entry { shape: Shape, source: Text, line: Int }

pub fn Entry.place(self) -> Text { "{@source}, line {@line}" }

pub data UnknownSymbol { line: Int, column: Int }

spec fn is_blank(line: Str) -> Bool {
  every symbol in line.bytes { symbol == ' ' }
}

// Whether these lines run from one blank line to the next, or to an end of the list.
spec fn is_one_drawing(lines: [Str], start: Int, end: Int) -> Bool {
  0 <= start <= end <= lines.size
    and (start == 0 or is_blank(lines[start - 1]))
    and (end == lines.size or is_blank(lines[end]))
    and every row in start..end { not is_blank(lines[row]) }
}

spec fn has_squares(lines: [Str]) -> Bool {
  any square: Square { is_marked(lines, square.row, square.column) }
}

pub fn parse(source: Str, text: Str) -> List<Entry> {
  // Each shape is one whole drawing.
  claim if succeeds {
    every entry in result {
      any start: Int {
        any end: Int {
          is_one_drawing(text.lines(), start, end)
            and entry.shape.is_drawn_in(text.lines()[start..end])
        }
      }
    }
  }

  // No drawing that has a square is lost.
  claim if succeeds {
    every start: Int {
      every end: Int {
        if is_one_drawing(text.lines(), start, end) and has_squares(text.lines()[start..end]) {
          any entry in result { entry.shape.is_drawn_in(text.lines()[start..end]) }
        }
      }
    }
  }

  lines = text.lines()
  var entries = List<Entry>(), start = 0
  for end in 0..lines.size + 1 {
    if end < lines.size and not looks_empty(lines[end]) { continue }
    if read_entry(source, lines[start..end], start) is some(entry) { entries.push(entry) }
    start = end + 1
  }

  entries
}

// Returns none if the drawing has no squares.
fn read_entry(source: Str, drawing: [Str], lines_above: Int) -> Entry? {
  claim if succeeds {
    if result is some(entry) { entry.shape.is_drawn_in(drawing) } else { not has_squares(drawing) }
  }

  shape = Shape.parse_lines(drawing) catch error {
    match error {
      :no_squares => return none
      :unknown_symbol(line, column) => fail UnknownSymbol { line: lines_above + line, column }
      :second_shape(_) => panic("a list is split at every blank line")
    }
  }

  top = drawing.find_where(line => line.has('#')) else panic("a shape has a square")
  Entry { shape, source, line: lines_above + top + 1 }
}
