// A proof that the solver never has to guess at a quarter turn's loops. None of it runs.
//
// Such a loop would give piece A two opposite squares, and piece B the two between them, and then
// the pieces would have to cross. To show that, follow the direction from a square of B to a square
// of A as each end walks through its piece, and count how far it winds. If the pieces don't
// overlap, the count is the same whichever end walks first. The quarter turn then makes two counts
// equal, though they belong to opposite directions.
import ./grid { Square }
import ./movement { Movement }
import ./piece { avoids_twin, is_connected }

// A connected piece that avoids its twin has no square together with the one that's two quarter
// turns further on.
pub proof fn opposite_squares_would_cross(
  piece: [Square],
  movement: Movement,
  near: Int,
  between: Square,
  far: Int,
) {
  require are_apart(piece, movement), 0 <= near < piece.size, 0 <= far < piece.size
  claim not (movement.carries(piece[near], between) and movement.carries(between, piece[far]))

  // Follow the walks to both squares, as they're seen from each of the two.
  if movement.carries(piece[near], between) and movement.carries(between, piece[far]) {
    turning_keeps_winding(piece, movement, far, near, near)
    turning_keeps_winding(piece, movement, far, near, far)
    turning_keeps_winding(piece, movement, near, far, near)
    turning_keeps_winding(piece, movement, near, far, far)

    // Those four make these two windings equal, yet they end at opposite bearings.
    prove winding(piece, movement, far, near) == winding(piece, movement, near, far)
    winding_ends_at_bearing(piece, movement, far, near)
    winding_ends_at_bearing(piece, movement, near, far)
  }
}

pub spec fn are_apart(piece: [Square], movement: Movement) -> Bool {
  movement.turn is :clockwise | :counterclockwise
    and is_connected(piece)
    and avoids_twin(piece, movement)
}

// Numbers the four quarters of the compass.
spec fn quadrant(down: Int, right: Int) -> Int {
  if right > 0 and down >= 0 { 0 } else if down > 0 { 1 } else if right < 0 { 2 } else { 3 }
}

// The direction to the square `a` from the twin of the square `b`.
spec fn bearing(movement: Movement, a: Square, b: Square) -> Int {
  claim 0 <= result <= 3

  if movement.turn is :clockwise {
    quadrant(a.row - b.column - movement.down, a.column + b.row - movement.right)
  } else {
    quadrant(a.row + b.column - movement.down, a.column - b.row - movement.right)
  }
}

// The signed number of quarters between two bearings, going the short way.
spec fn swing(from: Int, to: Int) -> Int {
  if to - from == 3 { -1 } else if to - from == -3 { 1 } else { to - from }
}

// The index of an earlier square that this one touches.
spec fn parent(piece: [Square], index: Int) -> Int {
  opaque

  require 0 < index < piece.size
  claim 0 <= result < index
  claim if is_connected(piece) { piece[index].touches(piece[result]) }

  piece[..index].find_where(square => piece[index].touches(square)) else 0
}

// The bearing of square `a` from the twin of square `b`, with the whole turns that it makes as
// first `b` and then `a` walk there from the piece's first square.
spec fn winding(piece: [Square], movement: Movement, a: Int, b: Int) -> Int {
  require 0 <= a < piece.size, 0 <= b < piece.size
  decreases a + b

  here = bearing(movement, piece[a], piece[b])
  if a > 0 {
    before = parent(piece, a)
    winding(piece, movement, before, b) + swing(bearing(movement, piece[before], piece[b]), here)
  } else if b > 0 {
    before = parent(piece, b)
    winding(piece, movement, a, before) + swing(bearing(movement, piece[a], piece[before]), here)
  } else {
    here
  }
}

proof fn winding_ends_at_bearing(piece: [Square], movement: Movement, a: Int, b: Int) {
  require 0 <= a < piece.size, 0 <= b < piece.size
  claim winding(piece, movement, a, b).floor_mod(4) == bearing(movement, piece[a], piece[b])
  decreases a + b

  if a > 0 {
    winding_ends_at_bearing(piece, movement, parent(piece, a), b)
  } else if b > 0 {
    winding_ends_at_bearing(piece, movement, a, parent(piece, b))
  }
}

// One step at each end swings the bearing as far in either order.
proof fn steps_commute(movement: Movement, a: Square, next_a: Square, b: Square, next_b: Square) {
  require movement.turn is :clockwise | :counterclockwise, next_a.touches(a), next_b.touches(b)
  require not movement.carries(b, a), not movement.carries(b, next_a)
  require not movement.carries(next_b, a), not movement.carries(next_b, next_a)
  claim swing(bearing(movement, a, b), bearing(movement, next_a, b))
      + swing(bearing(movement, next_a, b), bearing(movement, next_a, next_b))
    == swing(bearing(movement, a, b), bearing(movement, a, next_b))
      + swing(bearing(movement, a, next_b), bearing(movement, next_a, next_b))
}

// So `b` may take its last step after `a` has walked.
proof fn walks_commute(piece: [Square], movement: Movement, a: Int, b: Int) {
  require are_apart(piece, movement), 0 <= a < piece.size, 0 < b < piece.size
  claim winding(piece, movement, a, b)
    == winding(piece, movement, a, parent(piece, b)) + swing(
      bearing(movement, piece[a], piece[parent(piece, b)]),
      bearing(movement, piece[a], piece[b]),
    )
  decreases a

  if a > 0 {
    walks_commute(piece, movement, parent(piece, a), b)

    // This is where it matters that the pieces don't overlap.
    steps_commute(movement, piece[parent(piece, a)], piece[a], piece[parent(piece, b)], piece[b])
  }
}

// Two quarter turns, in either direction, take each of these squares to the other.
spec fn are_opposite(movement: Movement, one: Square, other: Square) -> Bool {
  rows = one.row + other.row
  columns = one.column + other.column
  if movement.turn is :clockwise {
    rows == movement.down + movement.right and columns == movement.right - movement.down
  } else {
    rows == movement.down - movement.right and columns == movement.right + movement.down
  }
}

// A walk through piece B, seen from one square, winds as far as the same walk through piece A does,
// seen from the opposite square's twin.
proof fn turning_keeps_winding(
  piece: [Square],
  movement: Movement,
  one: Int,
  other: Int,
  end: Int,
) {
  require are_apart(piece, movement), 0 <= one < piece.size, 0 <= other < piece.size
  require 0 <= end < piece.size, are_opposite(movement, piece[one], piece[other])
  claim winding(piece, movement, one, end) - winding(piece, movement, one, 0)
    == winding(piece, movement, end, other) - winding(piece, movement, 0, other)
  decreases end

  if end > 0 {
    before = parent(piece, end)
    turning_keeps_winding(piece, movement, one, other, before)
    walks_commute(piece, movement, one, end)
  }
}
