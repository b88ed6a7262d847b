// Two puzzles of different sizes are near copies if solving one would give the other away. Each
// rule's code has the rule's own name, so `nests` is the code for `rules.nests`.
import ./grid { Square }
import ./movement { Movement, Turn }
import ./near_copy_rules as rules { Pairing, nests_either_way }
import ./puzzle { Puzzle }
import ./shape { Shape, fits_frame }

part proofs/near_copy

// Either may be the larger.
pub fn are_near_copies(one: Puzzle, other: Puzzle) -> Bool {
  claim result == rules.are_near_copies(one, other)

  is_smaller_copy(one, other) or is_smaller_copy(other, one)
}

fn is_smaller_copy(small: Puzzle, large: Puzzle) -> Bool {
  claim result == rules.is_smaller_copy(small, large)

  small.shape.size() < large.shape.size()
    and 4 * small.shape.size() >= 3 * large.shape.size()
    and Turn.all.any(turn => can_slide_into(small, large, turn))
}

// Only tries the few shifts that keep one frame inside the other.
fn can_slide_into(small: Puzzle, large: Puzzle, turn: Turn) -> Bool {
  claim result == any movement: Movement {
    movement.turn == turn and nests_either_way(small, large, movement)
  }

  // A turn leaves the frame's first corner where it is, and this is the opposite one.
  corner = turn.apply(Square { row: small.shape.height - 1, column: small.shape.width - 1 })
  prove every movement: Movement {
    if movement.turn == turn and nests_either_way(small, large, movement) {
      keeps_frame_inside(large.shape, movement, corner)
    }
  } by {
    nesting_keeps_frame_inside(small, large, movement, corner)
  }

  for down in max(-corner.row, 0)..large.shape.height - max(corner.row, 0) {
    invariant every tried: Movement {
      if tried.turn == turn and tried.down < down { not nests_either_way(small, large, tried) }
    }

    for right in max(-corner.column, 0)..large.shape.width - max(corner.column, 0) {
      invariant every tried: Movement {
        if tried.turn == turn and tried.down == down and tried.right < right {
          not nests_either_way(small, large, tried)
        }
      }

      movement = Movement { turn, down, right }
      if nests(small, large, movement, :a_in_a) or nests(small, large, movement, :a_in_b) {
        return true
      }
    }
  }

  false
}

fn nests(small: Puzzle, large: Puzzle, movement: Movement, pairing: Pairing) -> Bool {
  claim result == rules.nests(small, large, movement, pairing)

  small.shape.squares.all(from => {
    to = movement.apply(from)
    large.shape.has(to)
      and (pairing == :a_in_b) == (small.cut.piece.has(from) != large.cut.piece.has(to))
  })
}
