// Two puzzles of different sizes are near copies if solving one would give the other away.
import ./grid { Square }
import ./movement { Movement, Turn }
import ./puzzle { Puzzle }
import ./shape { Shape, fits_frame }

part proofs/near_copy

// Whether the movement lays piece A inside the larger puzzle's A, and B inside its B. If the pieces
// are exchanged, it's A inside B, and B inside A.
pub spec fn nests_by(small: Puzzle, large: Puzzle, movement: Movement, is_exchanged: Bool) -> Bool {
  every from in small.shape.squares {
    any to in large.shape.squares {
      movement.carries(from, to)
        and is_exchanged == (small.cut.piece.squares.has(from) != large.cut.piece.squares.has(to))
    }
  }
}

pub spec fn nests_either_way(small: Puzzle, large: Puzzle, movement: Movement) -> Bool {
  opaque
  nests_by(small, large, movement, false) or nests_by(small, large, movement, true)
}

pub spec fn is_smaller_copy(small: Puzzle, large: Puzzle) -> Bool {
  opaque
  small.shape.squares.size < large.shape.squares.size
    and 4 * small.shape.squares.size >= 3 * large.shape.squares.size
    and any movement: Movement { nests_either_way(small, large, movement) }
}

pub spec fn are_near_copies(one: Puzzle, other: Puzzle) -> Bool {
  is_smaller_copy(one, other) or is_smaller_copy(other, one)
}

// Either may be the larger.
pub fn is_near_copy(one: Puzzle, other: Puzzle) -> Bool {
  claim result == are_near_copies(one, other)

  fills_most_of(one, other) or fills_most_of(other, one)
}

fn fills_most_of(small: Puzzle, large: Puzzle) -> Bool {
  claim result == is_smaller_copy(small, large)

  small.shape.size() < large.shape.size()
    and 4 * small.shape.size() >= 3 * large.shape.size()
    and Turn.all.any(turn => can_slide_into(small, large, turn))
}

// Only tries the few shifts that keep one frame inside the other.
fn can_slide_into(small: Puzzle, large: Puzzle, turn: Turn) -> Bool {
  claim result == any movement: Movement {
    movement.turn == turn and nests_either_way(small, large, movement)
  }

  // A turn leaves the frame's first corner where it is, and this is the opposite one.
  corner = turn.apply(Square { row: small.shape.height - 1, column: small.shape.width - 1 })
  prove every movement: Movement {
    if movement.turn == turn and nests_either_way(small, large, movement) {
      keeps_frame_inside(large.shape, movement, corner)
    }
  } by {
    nesting_keeps_frame_inside(small, large, movement, corner)
  }

  for down in max(-corner.row, 0)..large.shape.height - max(corner.row, 0) {
    invariant every tried: Movement {
      if tried.turn == turn and tried.down < down { not nests_either_way(small, large, tried) }
    }

    for right in max(-corner.column, 0)..large.shape.width - max(corner.column, 0) {
      invariant every tried: Movement {
        if tried.turn == turn and tried.down == down and tried.right < right {
          not nests_either_way(small, large, tried)
        }
      }

      movement = Movement { turn, down, right }
      if nests(small, large, movement, false) or nests(small, large, movement, true) { return true }
    }
  }

  false
}

fn nests(small: Puzzle, large: Puzzle, movement: Movement, is_exchanged: Bool) -> Bool {
  claim result == nests_by(small, large, movement, is_exchanged)

  small.shape.squares.all(from => {
    to = movement.apply(from)
    large.shape.has(to) and is_exchanged == (small.cut.piece.has(from) != large.cut.piece.has(to))
  })
}
