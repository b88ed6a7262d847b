// The README's five rules for an obvious cut, as claims state them. These never run: the code in
// obvious.stet is proved to agree with them. They're apart so that one slip can't change both.
import ./cut { Cut }
import ./grid { Square }
import ./movement { Movement }
import ./shape { Shape }

// Some rotation or reflection lays the shape exactly on itself.
pub spec fn is_symmetric(shape: Shape) -> Bool {
  any movement: Movement {
    movement.turn != :unturned and movement.carries_onto(shape.squares.keys(), shape.squares.keys())
  }
}

// Whether the cut parts a square from the one that's this far down and to the right of it.
pub spec fn is_parted(shape: Shape, cut: Cut, square: Square, down: Int, right: Int) -> Bool {
  any other in shape.squares {
    other.row == square.row + down
      and other.column == square.column + right
      and cut.piece.squares.has(other) != cut.piece.squares.has(square)
  }
}

// How much of the cut runs along the top of a row.
pub spec fn length_above(shape: Shape, cut: Cut, row: Int) -> Int {
  shape.squares.keys().count(square => square.row == row and is_parted(shape, cut, square, -1, 0))
}

// How much of the cut runs down the left of a column.
pub spec fn length_beside(shape: Shape, cut: Cut, column: Int) -> Int {
  shape.squares.keys()
    .count(square => square.column == column and is_parted(shape, cut, square, 0, -1))
}

pub spec fn cut_length(shape: Shape, cut: Cut) -> Int {
  shape.squares.keys().count(square => is_parted(shape, cut, square, -1, 0))
    + shape.squares.keys().count(square => is_parted(shape, cut, square, 0, -1))
}

// Whether the first half of a row or a column is all in one piece, and the rest is in the other.
pub spec fn is_halved(line: [Square], cut: Cut) -> Bool {
  line.size > 0 and line.size % 2 == 0 and every i in 0..line.size / 2 {
    every j in line.size / 2..line.size {
      cut.piece.squares.has(line[i]) != cut.piece.squares.has(line[j])
    }
  }
}

// A shape's squares are in reading order, so a row's are listed from the left, and a column's from
// the top.
pub spec fn halved_rows(shape: Shape, cut: Cut) -> Int {
  range_list(0, shape.height)
    .count(row => is_halved(shape.squares.keys().filter(square => square.row == row), cut))
}

pub spec fn halved_columns(shape: Shape, cut: Cut) -> Int {
  range_list(0, shape.width)
    .count(column => is_halved(shape.squares.keys().filter(square => square.column == column), cut))
}

pub spec fn is_straight(shape: Shape, cut: Cut) -> Bool {
  length = cut_length(shape, cut)
  (any row: Int { 3 * length_above(shape, cut, row) > 2 * length })
    or (any column: Int { 3 * length_beside(shape, cut, column) > 2 * length })
}

pub spec fn is_neck(shape: Shape, cut: Cut) -> Bool {
  cut_length(shape, cut) * cut_length(shape, cut) < shape.squares.size
}

pub spec fn is_halving(shape: Shape, cut: Cut) -> Bool {
  3 * halved_rows(shape, cut) > 2 * shape.height or 3 * halved_columns(shape, cut) > 2 * shape.width
}

// Whether there's an edge of the cut between two squares.
pub spec fn meet_at_cut(cut: Cut, one: Square, other: Square) -> Bool {
  one.touches(other) and cut.piece.squares.has(one) != cut.piece.squares.has(other)
}

// Row plus column stays the same along a rising diagonal, and row minus column along a falling one.
pub type Slant = rising | falling

// Whether a square is on this diagonal or the next.
pub spec fn is_on_diagonals(square: Square, slant: Slant, first: Int) -> Bool {
  diagonal = match slant {
    :rising => square.row + square.column
    :falling => square.row - square.column
  }

  diagonal == first or diagonal == first + 1
}

// Whether every edge of the cut lies between this diagonal and the next.
pub spec fn lies_between(shape: Shape, cut: Cut, slant: Slant, first: Int) -> Bool {
  every one in shape.squares {
    every other in shape.squares {
      if meet_at_cut(cut, one, other) {
        is_on_diagonals(one, slant, first) and is_on_diagonals(other, slant, first)
      }
    }
  }
}

pub spec fn follows_slant(shape: Shape, cut: Cut, slant: Slant) -> Bool {
  opaque
  any first: Int { lies_between(shape, cut, slant, first) }
}

pub spec fn is_diagonal(shape: Shape, cut: Cut) -> Bool {
  follows_slant(shape, cut, :rising) or follows_slant(shape, cut, :falling)
}

pub spec fn is_obvious(shape: Shape, cut: Cut) -> Bool {
  opaque
  is_symmetric(shape)
    or is_straight(shape, cut)
    or is_neck(shape, cut)
    or is_halving(shape, cut)
    or is_diagonal(shape, cut)
}
