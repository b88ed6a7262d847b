// Follows the assignments that a movement forces.
//
// Repeating a movement links the shape's squares into chains and loops. Nothing in the shape lands
// on the first square of a chain, so that one is in piece A. The square that it lands on is then in
// piece B, the next is in A again, and so on.
import ./crossing { opposite_squares_would_cross }
import ./cut { is_solution }
import ./cut_set { have_same_squares }
import ./grid { Square }
import ./movement { Movement }
import ./piece { avoids_twin }
import ./shape { Shape }

part proofs/forced

// Returns the squares that have to be in piece A, or none if one of them has no twin in the shape.
// The squares of a loop aren't forced either way.
pub fn forced_squares(shape: Shape, movement: Movement) -> Set<Square>? {
  // No solution is lost. Unless the movement is its own reverse, piece A is just the forced
  // squares.
  claim every piece: List<Square> {
    if is_solution(shape, piece, movement) {
      result is some(squares)
        and (movement.undoes_itself() or have_same_squares(squares.keys(), piece))
    }
  }

  var forced = Set<Square>()
  for start in shape.squares {
    invariant every square in forced { is_forced(shape, movement, square) }
    invariant every square in shape.squares {
      if not _rest.has(square) and starts_chain(shape, movement, square) { forced.has(square) }
    }

    invariant every square in shape.squares {
      if follows(shape, movement, forced, square) { forced.has(square) }
    }

    if shape.has(movement.undo(start)) { continue }
    proof chain_start_is_forced(shape, movement, start)
    spec before = forced
    var square = start
    while shape.has(square) {
      invariant every known in forced { is_forced(shape, movement, known) }
      invariant if shape.has(square) { is_forced(shape, movement, square) }
      invariant every known in before { forced.has(known) }
      invariant square == start or forced.has(start)
      invariant every other in shape.squares {
        if follows(shape, movement, forced, other) { other == square or forced.has(other) }
      }

      twin = movement.apply(square)
      proof forced_square_needs_twin(shape, movement, square, twin)
      if not shape.has(twin) { return none }
      forced.add(square)
      proof next_but_one_is_forced(shape, movement, square, twin, movement.apply(twin))
      square = movement.apply(twin)
    }
  }

  prove every piece: List<Square> {
    if is_solution(shape, piece, movement) and not movement.undoes_itself() {
      have_same_squares(forced.keys(), piece)
    }
  } by {
    chains_cover_piece(shape, movement, forced, piece)
  }

  forced
}
