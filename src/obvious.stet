// Finds what would let a person see a cut at a glance. Each rule's code has the rule's own name, so
// `is_neck` is the code for `rules.is_neck`.
import ./cut { Cut }
import ./cut_set { have_same_squares }
import ./grid { Square }
import ./movement { Movement, Turn }
import ./obvious_rules as rules { Slant, is_parted }
import ./shape { Shape, turn_settles_shift }

part proofs/obvious

// `book` prints these names.
pub type Giveaway = symmetric | straight | neck | halving | diagonal

type GridLine = above_row(Int) | left_of_column(Int)

// Returns the first rule that applies.
pub fn giveaway(shape: Shape, cut: Cut) -> Giveaway? {
  claim (result is not none) == rules.is_obvious(shape, cut)
  claim (result == :symmetric) == rules.is_symmetric(shape)
  claim (result == :straight) == (not rules.is_symmetric(shape) and rules.is_straight(shape, cut))
  claim (result == :neck)
    == (not (rules.is_symmetric(shape) or rules.is_straight(shape, cut))
      and rules.is_neck(shape, cut))
  claim (result == :halving)
    == (not (rules.is_symmetric(shape)
        or rules.is_straight(shape, cut)
        or rules.is_neck(shape, cut))
      and rules.is_halving(shape, cut))

  edges = edges_of(shape, cut)
  if is_symmetric(shape) {
    :symmetric
  } else if is_straight(edges) {
    :straight
  } else if is_neck(edges, shape) {
    :neck
  } else if is_halving(shape, cut) {
    :halving
  } else if is_diagonal(shape, cut) {
    :diagonal
  } else {
    none
  }
}

fn is_symmetric(shape: Shape) -> Bool {
  claim result == rules.is_symmetric(shape)

  Turn.all.any(turn => turn != :unturned and is_kept_by(shape, turn))
}

fn is_kept_by(shape: Shape, turn: Turn) -> Bool {
  claim result == any movement: Movement {
    movement.turn == turn and movement.carries_onto(shape.squares.keys(), shape.squares.keys())
  }

  turned = shape.turned(turn)
  proof symmetry_shows_when_turned(shape, turn, turned)
  turned.squares == shape.squares
}

// A small jog doesn't hide a straight cut, so it's enough that over two thirds of it is on one
// line.
fn is_straight(edges: [GridLine]) -> Bool {
  claim result
    == ((any row: Int {
      3 * edges.count(edge => edge == :above_row(row)) > 2 * edges.size
    })
      or (any column: Int {
        3 * edges.count(edge => edge == :left_of_column(column)) > 2 * edges.size
      }))

  prove every line in edges {
    match line {
      :above_row(row) =>
        edges.count(edge => edge == line) == edges.count(edge => edge == :above_row(row))
      :left_of_column(column) =>
        edges.count(edge => edge == line) == edges.count(edge => edge == :left_of_column(column))
    }
  }

  edges.any(line => 3 * edges.count(edge => edge == line) > 2 * edges.size)
}

// A cut is a narrow neck if it's shorter than the side of a square that has the shape's area. So
// pieces that don't touch have a neck.
fn is_neck(edges: [GridLine], shape: Shape) -> Bool { edges.size * edges.size < shape.size() }

// Cutting each row, or each column, in the middle is the first thing that a reader tries.
fn is_halving(shape: Shape, cut: Cut) -> Bool {
  claim result == rules.is_halving(shape, cut)

  squares = shape.squares.keys()
  var rows = 0, columns = 0
  for row in 0..shape.height {
    if is_halved(squares.filter(square => square.row == row), cut) { rows += 1 }
  }

  for column in 0..shape.width {
    if is_halved(squares.filter(square => square.column == column), cut) { columns += 1 }
  }

  3 * rows > 2 * shape.height or 3 * columns > 2 * shape.width
}

// Whether just the first half of a row or a column is in the same piece as its first square.
fn is_halved(line: [Square], cut: Cut) -> Bool {
  claim result == rules.is_halved(line, cut)

  if line.is_empty() or line.size % 2 != 0 { return false }
  starts_in_a = cut.piece.has(line[0])
  half = line.size / 2
  line[..half].all(square => cut.piece.has(square) == starts_in_a)
    and line[half..].all(square => cut.piece.has(square) != starts_in_a)
}

// A diagonal cut is a plain staircase, slanting either way.
fn is_diagonal(shape: Shape, cut: Cut) -> Bool {
  claim result == rules.is_diagonal(shape, cut)

  follows_slant(shape, cut, :rising) or follows_slant(shape, cut, :falling)
}

// Whether the squares along the cut are all on two neighboring diagonals.
fn follows_slant(shape: Shape, cut: Cut, slant: Slant) -> Bool {
  claim result == rules.follows_slant(shape, cut, slant)

  along = shape.squares.keys().filter(square => is_beside_cut(shape, cut, square))
  diagonals = along.map(square => diagonal_of(square, slant))
  first = diagonals.min() else 0  // If the cut has no edges, any diagonal will do.
  fits = diagonals.all(diagonal => diagonal <= first + 1)
  prove if fits { rules.lies_between(shape, cut, slant, first) }
  fits
}

fn diagonal_of(square: Square, slant: Slant) -> Int {
  match slant {
    :rising => square.row + square.column
    :falling => square.row - square.column
  }
}

fn is_beside_cut(shape: Shape, cut: Cut, square: Square) -> Bool {
  claim result == any other in shape.squares { rules.meet_at_cut(cut, square, other) }

  square.neighbors().any(near => shape.has(near) and cut.piece.has(near) != cut.piece.has(square))
}

// Returns the line that each edge of the cut lies on.
fn edges_of(shape: Shape, cut: Cut) -> List<GridLine> {
  claim result.size == rules.cut_length(shape, cut)
  claim every row: Int {
    result.count(edge => edge == :above_row(row)) == rules.length_above(shape, cut, row)
  }

  claim every column: Int {
    result.count(edge => edge == :left_of_column(column)) == rules.length_beside(shape, cut, column)
  }

  var edges = List<GridLine>()
  squares = shape.squares.keys()
  for at, square in squares {
    invariant edges.size
      == squares[..at].count(done => is_parted(shape, cut, done, -1, 0))
        + squares[..at].count(done => is_parted(shape, cut, done, 0, -1))
    invariant every row: Int {
      edges.count(edge => edge == :above_row(row))
        == squares[..at].count(done => done.row == row and is_parted(shape, cut, done, -1, 0))
    }

    invariant every column: Int {
      edges.count(edge => edge == :left_of_column(column))
        == squares[..at].count(done => done.column == column and is_parted(shape, cut, done, 0, -1))
    }

    is_in_a = cut.piece.has(square)
    [above, left, _, _] = square.neighbors()
    if shape.has(above) and cut.piece.has(above) != is_in_a { edges.push(:above_row(square.row)) }
    if shape.has(left) and cut.piece.has(left) != is_in_a {
      edges.push(:left_of_column(square.column))
    }
  }

  edges
}
