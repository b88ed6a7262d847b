// A list of drawings, with blank lines between them.
import ./grid { Square }
import ./shape { Shape, is_marked, looks_empty }

// `source` names the list, and `line` is the line of the shape's first square, counting from 1.
pub data Entry { shape: Shape, source: Text, line: Int }

pub fn Entry.place(self) -> Text { "{@source}, line {@line}" }

pub data UnknownSymbol { line: Int, column: Int }

spec fn is_blank(line: Str) -> Bool {
  every symbol in line.bytes { symbol == ' ' }
}

// Whether these lines run from one blank line to the next, or to an end of the list.
spec fn is_one_drawing(lines: [Str], start: Int, end: Int) -> Bool {
  0 <= start <= end <= lines.size
    and (start == 0 or is_blank(lines[start - 1]))
    and (end == lines.size or is_blank(lines[end]))
    and every row in start..end { not is_blank(lines[row]) }
}

spec fn has_squares(lines: [Str]) -> Bool {
  opaque
  any square: Square { is_marked(lines, square.row, square.column) }
}

// Whether the shape is one whole drawing of the list.
spec fn is_listed(shape: Shape, lines: [Str]) -> Bool {
  any start: Int {
    any end: Int {
      is_one_drawing(lines, start, end) and shape.is_drawn_in(lines[start..end])
    }
  }
}

// Whether there's an entry for each drawing that has a square, and ends above this row.
spec fn miss_none(entries: [Entry], lines: [Str], row: Int) -> Bool {
  every start: Int {
    every end: Int {
      if end < row and is_one_drawing(lines, start, end) and has_squares(lines[start..end]) {
        any entry in entries { entry.shape.is_drawn_in(lines[start..end]) }
      }
    }
  }
}

pub fn parse(source: Str, text: Str) -> List<Entry> {
  claim if succeeds {
    every entry in result { is_listed(entry.shape, text.lines()) }
  }

  claim if succeeds { miss_none(result, text.lines(), text.lines().size + 1) }

  lines = text.lines()
  var entries = List<Entry>(), start = 0
  for end in 0..lines.size + 1 {
    invariant 0 <= start <= end and (end > lines.size or start == 0 or is_blank(lines[start - 1]))

    // The drawing that's being passed has no blank line in it so far.
    invariant every row in start..end { row < lines.size and not is_blank(lines[row]) }

    // So each entry is one whole drawing.
    invariant every entry in entries { is_listed(entry.shape, lines) }

    // A drawing is read as soon as the line that ends it is reached.
    invariant miss_none(entries, lines, end)

    if end < lines.size and not looks_empty(lines[end]) { continue }
    prove is_one_drawing(lines, start, end)

    if read_entry(source, lines[start..end], start) is some(entry) { entries.push(entry) }
    start = end + 1
  }

  entries
}

// Returns none if the drawing has no squares.
fn read_entry(source: Str, drawing: [Str], lines_above: Int) -> Entry? {
  claim if succeeds {
    if result is some(entry) { entry.shape.is_drawn_in(drawing) } else { not has_squares(drawing) }
  }

  shape = Shape.parse_lines(drawing) catch error {
    match error {
      :no_squares => return none
      :unknown_symbol(line, column) => fail UnknownSymbol { line: lines_above + line, column }
      :second_shape(_) => panic("a list is split at every blank line")
    }
  }

  top = drawing.find_where(line => line.has('#')) else panic("a shape has a square")
  Entry { shape, source, line: lines_above + top + 1 }
}
