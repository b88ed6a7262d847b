// Squares of the grid. Rows count down and columns count to the right.

pub data Square { row: Int, column: Int }

// Squares are ordered as they're read: by row, and then from left to right.
pub Square is Ordered

// Returns the four squares that share an edge with this one.
pub fn Square.neighbors(self) -> [Square; 4] {
  [
    Square { row: @row - 1, column: @column },
    Square { row: @row, column: @column - 1 },
    Square { row: @row, column: @column + 1 },
    Square { row: @row + 1, column: @column },
  ]
}
