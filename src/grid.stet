// Squares of the grid. Rows count down and columns count to the right.

pub data Square { row: Int, column: Int }

// Squares are ordered as they're read: by row, and then from left to right.
pub Square is Ordered

// Whether two squares share an edge.
pub spec fn Square.touches(self, other: Square) -> Bool {
  rows = @row - other.row
  columns = @column - other.column
  (rows == 0 and (columns == 1 or columns == -1)) or (columns == 0 and (rows == 1 or rows == -1))
}

// Returns the four squares that share an edge with this one.
pub fn Square.neighbors(self) -> [Square; 4] {
  claim every other: Square { result.has(other) == other.touches(self) }

  [
    Square { row: @row - 1, column: @column },
    Square { row: @row, column: @column - 1 },
    Square { row: @row, column: @column + 1 },
    Square { row: @row + 1, column: @column },
  ]
}
