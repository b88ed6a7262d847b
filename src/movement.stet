// The ways to carry one piece onto another: a rotation or a reflection, and then a shift.
import ./grid { Square }

// The eight ways to lay a piece back on the grid. The axes are swapped before they're negated.
pub table Turn     | swaps_axes: Bool | negates_row: Bool | negates_column: Bool {
  unturned         | false            | false             | false
  clockwise        | true             | false             | true
  counterclockwise | true             | true              | false
  half_turn        | false            | true              | true
  left_to_right    | false            | false             | true
  top_to_bottom    | false            | true              | false
  falling_diagonal | true             | false             | false
  rising_diagonal  | true             | true              | true
}

// Turns a square about row 0 and column 0.
pub fn Turn.apply(self, square: Square) -> Square {
  row = if @swaps_axes { square.column } else { square.row }
  column = if @swaps_axes { square.row } else { square.column }
  Square {
    row: if @negates_row { -row } else { row },
    column: if @negates_column { -column } else { column },
  }
}

pub fn Turn.reverse(self) -> Turn {
  match self {
    :clockwise => :counterclockwise
    :counterclockwise => :clockwise
    else => self
  }
}

pub data Movement { turn: Turn, down: Int, right: Int }

// What a movement means, for claims: it takes the square `from` to the square `to`.
pub spec fn Movement.carries(self, from: Square, to: Square) -> Bool {
  row = to.row - @down
  column = to.column - @right
  match @turn {
    :unturned => row == from.row and column == from.column
    :clockwise => row == from.column and column == -from.row
    :counterclockwise => row == -from.column and column == from.row
    :half_turn => row == -from.row and column == -from.column
    :left_to_right => row == from.row and column == -from.column
    :top_to_bottom => row == -from.row and column == from.column
    :falling_diagonal => row == from.column and column == from.row
    :rising_diagonal => row == -from.column and column == -from.row
  }
}

// Whether the movement lays some squares exactly on these others.
pub spec fn Movement.carries_onto(self, from: [Square], to: [Square]) -> Bool {
  (every source in from {
    any target in to { @carries(source, target) }
  })
    and (every target in to {
      any source in from { @carries(source, target) }
    })
}

// Returns the one movement with this turn that takes `from` to `to`.
pub fn Movement.between(from: Square, to: Square, turn: Turn) -> Movement {
  claim result.turn == turn and result.carries(from, to)

  turned = turn.apply(from)
  Movement { turn, down: to.row - turned.row, right: to.column - turned.column }
}

pub fn Movement.apply(self, square: Square) -> Square {
  claim @carries(square, result)

  turned = @turn.apply(square)
  Square { row: turned.row + @down, column: turned.column + @right }
}

// Returns the square that the movement takes to this one.
pub fn Movement.undo(self, square: Square) -> Square {
  claim @carries(result, square)

  @turn.reverse().apply(Square { row: square.row - @down, column: square.column - @right })
}

// Whether doing the movement twice brings every square back, as with a half turn or a mirror.
pub fn Movement.is_own_reverse(self) -> Bool {
  claim result == @undoes_itself()

  @reverse() == self
}

pub spec fn Movement.undoes_itself(self) -> Bool {
  match @turn {
    :unturned => @down == 0 and @right == 0
    :clockwise | :counterclockwise => false
    :half_turn => true
    :left_to_right => @down == 0
    :top_to_bottom => @right == 0
    :falling_diagonal => @down == -@right
    :rising_diagonal => @down == @right
  }
}

pub fn Movement.reverse(self) -> Movement {
  origin = Square { row: 0, column: 0 }
  Movement.between(@apply(origin), origin, @turn.reverse())
}
