// The shape that is to be cut, and the drawing that it's read from.
import ./grid { Square }
import ./movement { Turn }

// The squares are in reading order. The top row and the leftmost column are both numbered 0.
pub type Shape {
  pub readonly squares: Set<Square>,
  pub readonly height: Int,
  pub readonly width: Int,
} where squares.size > 0

pub type DrawingError =
  | no_squares
  | unknown_symbol(line: Int, column: Int)
  | second_shape(line: Int)

// Moves the squares to the top left corner. Returns none if there aren't any.
pub fn Shape.of(squares: [Square]) -> Shape? {
  rows = squares.map(square => square.row)
  columns = squares.map(square => square.column)
  top = try rows.min()
  left = try columns.min()
  moved = squares.map(square => Square { row: square.row - top, column: square.column - left })
  Shape {
    squares: Set.of(moved.sorted()),
    height: (try rows.max()) - top + 1,
    width: (try columns.max()) - left + 1,
  }
}

// Reads a drawing in which # is a square, and a period or a space is a gap. An empty line ends the
// shape, so that a list of shapes isn't mistaken for a single one.
pub fn Shape.parse(drawing: Str) -> Shape {
  var squares = List<Square>(), has_ended = false
  for row, line in drawing.lines() {
    if line.is_empty() and not squares.is_empty() { has_ended = true }
    for column, symbol in line.bytes {
      match symbol {
        '#' if has_ended => fail DrawingError.second_shape(line: row + 1)
        '#' => squares.push(Square { row, column })
        '.' | ' ' => {}
        else => fail DrawingError.unknown_symbol(line: row + 1, column: column + 1)
      }
    }
  }

  Shape.of(squares) else fail DrawingError.no_squares
}

pub fn Shape.size(self) -> Int { @squares.size }

pub fn Shape.has(self, square: Square) -> Bool { @squares.has(square) }

// Returns the first square in reading order. Piece A is always the one that holds it, so a cut
// can't appear a second time with its colors exchanged.
pub fn Shape.anchor(self) -> Square { @squares.key_at(0) }

pub fn Shape.turned(self, turn: Turn) -> Shape {
  Shape.of(@squares.map(square => turn.apply(square))) else panic("turning loses no square")
}

// Returns a drawing that `parse` reads.
pub fn Shape.drawing(self) -> Text {
  var drawing = ""
  for row in 0..@height {
    for column in 0..@width {
      drawing.push(if @has(Square { row, column }) { '#' } else { '.' })
    }

    drawing.push('\n')
  }

  drawing
}
