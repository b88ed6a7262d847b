// The shape that is to be cut, and the drawing that it's read from.
import ./grid { Square }
import ./movement { Movement, Turn }

part proofs/shape

// Row by row from the top, and from left to right in each row.
pub spec fn is_in_reading_order(squares: [Square]) -> Bool {
  opaque
  every j in 0..squares.size {
    every i in 0..j {
      squares[i].row < squares[j].row
        or (squares[i].row == squares[j].row and squares[i].column < squares[j].column)
    }
  }
}

// The squares are inside a frame that starts at row 0 and column 0, and they touch each side of it.
pub spec fn fits_frame(squares: [Square], height: Int, width: Int) -> Bool {
  opaque
  (every square in squares { 0 <= square.row < height and 0 <= square.column < width })
    and (any square in squares { square.row == 0 })
    and (any square in squares { square.column == 0 })
    and (any square in squares { square.row == height - 1 })
    and (any square in squares { square.column == width - 1 })
}

// The hints count rows and columns from the frame, and a picture only draws what's inside it.
pub type Shape {
  pub readonly squares: Set<Square>,
  pub readonly height: Int,
  pub readonly width: Int,
} where squares.size > 0
  claim is_in_reading_order(@squares.keys())
  claim fits_frame(@squares.keys(), @height, @width)

// Whether `to` has just the squares of `from`, once they've all slid up and to the left this far.
pub spec fn are_slid(from: [Square], to: [Square], up: Int, left: Int) -> Bool {
  (every source in from {
    any target in to {
      target.row == source.row - up and target.column == source.column - left
    }
  })
    and (every target in to {
      any source in from {
        target.row == source.row - up and target.column == source.column - left
      }
    })
}

pub type DrawingError =
  | no_squares
  | unknown_symbol(line: Int, column: Int)
  | second_shape(line: Int)

// Moves the squares to the top left corner. Returns none if there aren't any.
pub fn Shape.of(squares: [Square]) -> Shape? {
  claim (result is none) == squares.is_empty()

  claim if result is some(shape) and squares.all_distinct(square => square) {
    shape.squares.size == squares.size
  }

  // No square is lost or added, and they all slide together.
  claim if result is some(shape) {
    any up: Int {
      any across: Int { are_slid(squares, shape.squares.keys(), up, across) }
    }
  }

  rows = squares.map(square => square.row)
  columns = squares.map(square => square.column)
  top = try rows.min()
  left = try columns.min()
  moved = squares.map(square => Square { row: square.row - top, column: square.column - left })
  height = (try rows.max()) - top + 1
  width = (try columns.max()) - left + 1
  in_order = in_reading_order(moved)
  proof sorting_keeps_frame(squares, moved, in_order, top, left, height, width)
  Shape { squares: in_order, height, width }
}

fn in_reading_order(squares: [Square]) -> Set<Square> {
  claim is_in_reading_order(result.keys())
  claim every square: Square { result.has(square) == squares.has(square) }
  claim if squares.all_distinct(square => square) { result.size == squares.size }

  Set.of(squares.sorted())
}

// Whether a drawing has a # at this row and column.
pub spec fn is_marked(lines: [Str], row: Int, column: Int) -> Bool {
  0 <= row < lines.size and 0 <= column < lines[row].size and lines[row][column] == '#'
}

// Whether some # is above this row of a drawing, and another is below it.
pub spec fn is_between_marks(lines: [Str], row: Int) -> Bool {
  (any above: Square {
    above.row < row and is_marked(lines, above.row, above.column)
  })
    and (any below: Square {
      below.row > row and is_marked(lines, below.row, below.column)
    })
}

// The shape has a square for each #, and no others.
pub spec fn Shape.is_drawn_in(self, lines: [Str]) -> Bool {
  opaque
  any marks: List<Square> {
    (every square: Square {
      marks.has(square) == is_marked(lines, square.row, square.column)
    })
      and any up: Int {
        any across: Int { are_slid(marks, @squares.keys(), up, across) }
      }
  }
}

// No line that looks empty has a # both above it and below it.
pub spec fn is_unbroken(lines: [Str]) -> Bool {
  every row, line in lines {
    if is_between_marks(lines, row) {
      any symbol in line.bytes { symbol != ' ' }
    }
  }
}

pub fn looks_empty(line: Str) -> Bool { line.bytes.all(symbol => symbol == ' ') }

// Reads a drawing in which # is a square, and a period or a space is a gap. A line that looks empty
// ends the shape, so that a list of shapes isn't mistaken for a single one.
pub fn Shape.parse(drawing: Str) -> Shape {
  claim if succeeds {
    result.is_drawn_in(drawing.lines()) and is_unbroken(drawing.lines())
  }

  Shape.parse_lines(drawing.lines())
}

pub fn Shape.parse_lines(lines: [Str]) -> Shape {
  claim if succeeds { result.is_drawn_in(lines) }
  claim if succeeds { is_unbroken(lines) }
  claim if fails DrawingError.no_squares {
    every square: Square { not is_marked(lines, square.row, square.column) }
  }

  var squares = List<Square>(), has_ended = false
  for row, line in lines {
    // A blank line is above all of the squares, unless it has ended the shape.
    invariant every earlier in 0..row {
      if lines[earlier].bytes.all(symbol => symbol == ' ') {
        (every square in squares { square.row > earlier })
          or (has_ended and every square in squares { square.row < earlier })
      }
    }

    if looks_empty(line) and not squares.is_empty() { has_ended = true }
    for column, symbol in line.bytes {
      invariant every square: Square {
        squares.has(square)
          == ((square.row < row or (square.row == row and square.column < column))
            and is_marked(lines, square.row, square.column))
      }

      match symbol {
        '#' if has_ended => fail DrawingError.second_shape(line: row + 1)
        '#' => squares.push(Square { row, column })
        '.' | ' ' => {}
        else => fail DrawingError.unknown_symbol(line: row + 1, column: column + 1)
      }
    }
  }

  Shape.of(squares) else fail DrawingError.no_squares
}

pub fn Shape.size(self) -> Int { @squares.size }

pub fn Shape.has(self, square: Square) -> Bool { @squares.has(square) }

// Returns the first square in reading order. Piece A is always the one that holds it, so a cut
// can't appear a second time with its colors exchanged.
pub fn Shape.anchor(self) -> Square {
  claim result.row == 0 and @squares.has(result)
  claim every square in @squares { square.row > 0 or square.column >= result.column }

  @squares.key_at(0)
}

pub fn Shape.turned(self, turn: Turn) -> Shape {
  claim any movement: Movement {
    movement.turn == turn and movement.carries_onto(@squares.keys(), result.squares.keys())
  }

  squares = @squares.map(square => turn.apply(square))
  turned = Shape.of(squares) else panic("turning loses no square")
  prove every up: Int {
    every across: Int {
      if are_slid(squares, turned.squares.keys(), up, across) {
        any movement: Movement {
          movement.turn == turn and movement.carries_onto(@squares.keys(), turned.squares.keys())
        }
      }
    }
  } by {
    turn_then_slide(self, turn, squares, turned, up, across)
  }

  turned
}

// Every shape lies against row 0 and column 0, so the turn settles where a movement can lay one.
pub proof fn turn_settles_shift(
  shape: Shape,
  one: Movement,
  first: Shape,
  other: Movement,
  second: Shape,
) {
  require one.turn == other.turn
  require one.carries_onto(shape.squares.keys(), first.squares.keys())
  require other.carries_onto(shape.squares.keys(), second.squares.keys())
  claim one == other
  claim first.squares == second.squares

  prove are_slid(
    first.squares.keys(),
    second.squares.keys(),
    one.down - other.down,
    one.right - other.right,
  )

  // Both touch row 0 and column 0, so neither can have slid from the other.
  prove one.down == other.down and one.right == other.right
}

// Returns a drawing that `parse` reads.
pub fn Shape.drawing(self) -> Text {
  var drawing = ""
  for row in 0..@height {
    for column in 0..@width {
      drawing.push(if @has(Square { row, column }) { '#' } else { '.' })
    }

    drawing.push('\n')
  }

  drawing
}
