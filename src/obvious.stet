// What would let a person see a cut at a glance.
import ./cut { Cut }
import ./cut_set { have_same_squares }
import ./grid { Square }
import ./movement { Movement, Turn }
import ./shape { Shape, turn_settles_shift }

part proofs/obvious

pub type Giveaway = symmetric_shape | straight_cut | short_cut | halving_cut | diagonal_cut

type GridLine = above_row(Int) | left_of_column(Int)

// Some rotation or reflection lays the shape exactly on itself.
pub spec fn has_symmetry(shape: Shape) -> Bool {
  any movement: Movement {
    movement.turn != :unturned and movement.carries_onto(shape.squares.keys(), shape.squares.keys())
  }
}

// Whether the cut parts a square from the one that's this far down and to the right of it.
pub spec fn is_parted(shape: Shape, cut: Cut, square: Square, down: Int, right: Int) -> Bool {
  any other in shape.squares {
    other.row == square.row + down
      and other.column == square.column + right
      and cut.piece.squares.has(other) != cut.piece.squares.has(square)
  }
}

// How much of the cut runs along the top of a row.
pub spec fn length_above(shape: Shape, cut: Cut, row: Int) -> Int {
  shape.squares.keys().count(square => square.row == row and is_parted(shape, cut, square, -1, 0))
}

// How much of the cut runs down the left of a column.
pub spec fn length_beside(shape: Shape, cut: Cut, column: Int) -> Int {
  shape.squares.keys()
    .count(square => square.column == column and is_parted(shape, cut, square, 0, -1))
}

pub spec fn cut_length(shape: Shape, cut: Cut) -> Int {
  shape.squares.keys().count(square => is_parted(shape, cut, square, -1, 0))
    + shape.squares.keys().count(square => is_parted(shape, cut, square, 0, -1))
}

// Whether the first half of a row or a column is all in one piece, and the rest is in the other.
pub spec fn is_halved(line: [Square], cut: Cut) -> Bool {
  line.size > 0 and line.size % 2 == 0 and every i in 0..line.size / 2 {
    every j in line.size / 2..line.size {
      cut.piece.squares.has(line[i]) != cut.piece.squares.has(line[j])
    }
  }
}

// A shape's squares are in reading order, so a row's are listed from the left, and a column's from
// the top.
pub spec fn halved_rows(shape: Shape, cut: Cut) -> Int {
  range_list(0, shape.height)
    .count(row => is_halved(shape.squares.keys().filter(square => square.row == row), cut))
}

pub spec fn halved_columns(shape: Shape, cut: Cut) -> Int {
  range_list(0, shape.width)
    .count(column => is_halved(shape.squares.keys().filter(square => square.column == column), cut))
}

pub spec fn is_straight_cut(shape: Shape, cut: Cut) -> Bool {
  length = cut_length(shape, cut)
  (any row: Int { 3 * length_above(shape, cut, row) > 2 * length })
    or (any column: Int { 3 * length_beside(shape, cut, column) > 2 * length })
}

pub spec fn is_neck(shape: Shape, cut: Cut) -> Bool {
  cut_length(shape, cut) * cut_length(shape, cut) < shape.squares.size
}

pub spec fn is_halving_cut(shape: Shape, cut: Cut) -> Bool {
  3 * halved_rows(shape, cut) > 2 * shape.height or 3 * halved_columns(shape, cut) > 2 * shape.width
}

// Whether there's an edge of the cut between two squares.
pub spec fn meet_at_cut(cut: Cut, one: Square, other: Square) -> Bool {
  one.touches(other) and cut.piece.squares.has(one) != cut.piece.squares.has(other)
}

// Whether a square is on this diagonal or the next. Row plus column stays the same along a rising
// diagonal, and row minus column along a falling one.
pub spec fn is_on_diagonals(square: Square, is_rising: Bool, first: Int) -> Bool {
  diagonal = if is_rising { square.row + square.column } else { square.row - square.column }
  diagonal == first or diagonal == first + 1
}

// Whether every edge of the cut lies between this diagonal and the next.
pub spec fn lies_between(shape: Shape, cut: Cut, is_rising: Bool, first: Int) -> Bool {
  every one in shape.squares {
    every other in shape.squares {
      if meet_at_cut(cut, one, other) {
        is_on_diagonals(one, is_rising, first) and is_on_diagonals(other, is_rising, first)
      }
    }
  }
}

pub spec fn is_staircase(shape: Shape, cut: Cut, is_rising: Bool) -> Bool {
  opaque
  any first: Int { lies_between(shape, cut, is_rising, first) }
}

// The README's five rules.
pub spec fn is_obvious(shape: Shape, cut: Cut) -> Bool {
  opaque
  has_symmetry(shape)
    or is_straight_cut(shape, cut)
    or is_neck(shape, cut)
    or is_halving_cut(shape, cut)
    or is_staircase(shape, cut, true)
    or is_staircase(shape, cut, false)
}

// Returns the first rule that applies.
pub fn giveaway(shape: Shape, cut: Cut) -> Giveaway? {
  claim (result is not none) == is_obvious(shape, cut)
  claim (result == :symmetric_shape) == has_symmetry(shape)
  claim (result == :straight_cut) == (not has_symmetry(shape) and is_straight_cut(shape, cut))
  claim (result == :short_cut)
    == (not has_symmetry(shape) and not is_straight_cut(shape, cut) and is_neck(shape, cut))
  claim (result == :halving_cut)
    == (not (has_symmetry(shape) or is_straight_cut(shape, cut) or is_neck(shape, cut))
      and is_halving_cut(shape, cut))

  edges = edges_of(shape, cut)
  if is_symmetric(shape) {
    :symmetric_shape
  } else if is_straight(edges) {
    :straight_cut
  } else if is_short(edges, shape) {
    :short_cut
  } else if is_halving(shape, cut) {
    :halving_cut
  } else if keeps_to_diagonals(shape, cut, true) or keeps_to_diagonals(shape, cut, false) {
    :diagonal_cut
  } else {
    none
  }
}

fn is_symmetric(shape: Shape) -> Bool {
  claim result == has_symmetry(shape)

  Turn.all.any(turn => turn != :unturned and is_kept_by(shape, turn))
}

fn is_kept_by(shape: Shape, turn: Turn) -> Bool {
  claim result == any movement: Movement {
    movement.turn == turn and movement.carries_onto(shape.squares.keys(), shape.squares.keys())
  }

  turned = shape.turned(turn)
  proof symmetry_shows_when_turned(shape, turn, turned)
  turned.squares == shape.squares
}

// A small jog doesn't hide a straight cut, so it's enough that over two thirds of it is on one
// line.
fn is_straight(edges: [GridLine]) -> Bool {
  claim result
    == ((any row: Int {
      3 * edges.count(edge => edge == :above_row(row)) > 2 * edges.size
    })
      or (any column: Int {
        3 * edges.count(edge => edge == :left_of_column(column)) > 2 * edges.size
      }))

  prove every line in edges {
    match line {
      :above_row(row) =>
        edges.count(edge => edge == line) == edges.count(edge => edge == :above_row(row))
      :left_of_column(column) =>
        edges.count(edge => edge == line) == edges.count(edge => edge == :left_of_column(column))
    }
  }

  edges.any(line => 3 * edges.count(edge => edge == line) > 2 * edges.size)
}

// A cut is a narrow neck if it's shorter than the side of a square that has the shape's area. So
// pieces that don't touch have a neck.
fn is_short(edges: [GridLine], shape: Shape) -> Bool { edges.size * edges.size < shape.size() }

// Cutting each row, or each column, in the middle is the first thing that a reader tries.
fn is_halving(shape: Shape, cut: Cut) -> Bool {
  claim result == is_halving_cut(shape, cut)

  squares = shape.squares.keys()
  var rows = 0, columns = 0
  for row in 0..shape.height {
    if halves(cut, squares.filter(square => square.row == row)) { rows += 1 }
  }

  for column in 0..shape.width {
    if halves(cut, squares.filter(square => square.column == column)) { columns += 1 }
  }

  3 * rows > 2 * shape.height or 3 * columns > 2 * shape.width
}

// Whether just the first half of a row or a column is in the same piece as its first square.
fn halves(cut: Cut, line: [Square]) -> Bool {
  claim result == is_halved(line, cut)

  if line.is_empty() or line.size % 2 != 0 { return false }
  starts_in_a = cut.piece.has(line[0])
  half = line.size / 2
  line[..half].all(square => cut.piece.has(square) == starts_in_a)
    and line[half..].all(square => cut.piece.has(square) != starts_in_a)
}

// A cut is a plain staircase if the squares along it are all on two neighboring diagonals.
fn keeps_to_diagonals(shape: Shape, cut: Cut, is_rising: Bool) -> Bool {
  claim result == is_staircase(shape, cut, is_rising)

  along = shape.squares.keys().filter(square => is_beside_cut(shape, cut, square))
  diagonals = along.map(square => diagonal_of(square, is_rising))
  first = diagonals.min() else 0  // If the cut has no edges, any diagonal will do.
  fits = diagonals.all(diagonal => diagonal <= first + 1)
  prove if fits { lies_between(shape, cut, is_rising, first) }
  fits
}

fn diagonal_of(square: Square, is_rising: Bool) -> Int {
  if is_rising { square.row + square.column } else { square.row - square.column }
}

fn is_beside_cut(shape: Shape, cut: Cut, square: Square) -> Bool {
  claim result == any other in shape.squares { meet_at_cut(cut, square, other) }

  square.neighbors().any(near => shape.has(near) and cut.piece.has(near) != cut.piece.has(square))
}

// Returns the line that each edge of the cut lies on.
fn edges_of(shape: Shape, cut: Cut) -> List<GridLine> {
  claim result.size == cut_length(shape, cut)
  claim every row: Int {
    result.count(edge => edge == :above_row(row)) == length_above(shape, cut, row)
  }

  claim every column: Int {
    result.count(edge => edge == :left_of_column(column)) == length_beside(shape, cut, column)
  }

  var edges = List<GridLine>()
  squares = shape.squares.keys()
  for at, square in squares {
    invariant edges.size
      == squares[..at].count(done => is_parted(shape, cut, done, -1, 0))
        + squares[..at].count(done => is_parted(shape, cut, done, 0, -1))
    invariant every row: Int {
      edges.count(edge => edge == :above_row(row))
        == squares[..at].count(done => done.row == row and is_parted(shape, cut, done, -1, 0))
    }

    invariant every column: Int {
      edges.count(edge => edge == :left_of_column(column))
        == squares[..at].count(done => done.column == column and is_parted(shape, cut, done, 0, -1))
    }

    is_in_a = cut.piece.has(square)
    [above, left, _, _] = square.neighbors()
    if shape.has(above) and cut.piece.has(above) != is_in_a { edges.push(:above_row(square.row)) }
    if shape.has(left) and cut.piece.has(left) != is_in_a {
      edges.push(:left_of_column(square.column))
    }
  }

  edges
}
