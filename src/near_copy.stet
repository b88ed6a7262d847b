// Two puzzles of different sizes are near copies if solving one would give the other away.
import ./maker { Puzzle }
import ./movement { Movement }

// Whether the movement lays piece A inside the larger puzzle's A, and B inside its B. If the pieces
// are exchanged, it's A inside B, and B inside A.
pub spec fn nests_by(small: Puzzle, large: Puzzle, movement: Movement, is_exchanged: Bool) -> Bool {
  every from in small.shape.squares {
    any to in large.shape.squares {
      movement.carries(from, to)
        and is_exchanged == (small.cut.piece.squares.has(from) != large.cut.piece.squares.has(to))
    }
  }
}

pub spec fn is_smaller_copy(small: Puzzle, large: Puzzle) -> Bool {
  opaque
  small.shape.squares.size < large.shape.squares.size
    and 4 * small.shape.squares.size >= 3 * large.shape.squares.size
    and any movement: Movement {
      nests_by(small, large, movement, false) or nests_by(small, large, movement, true)
    }
}

pub spec fn are_near_copies(one: Puzzle, other: Puzzle) -> Bool {
  is_smaller_copy(one, other) or is_smaller_copy(other, one)
}
