// The README's rule for near copies, as claims state it. This never runs: the code in
// near_copy.stet is proved to agree with it. They're apart so that one slip can't change both.
import ./movement { Movement }
import ./puzzle { Puzzle }

// Which of the larger puzzle's pieces holds the smaller one's piece A. The other holds its piece B.
pub type Pairing = a_in_a | a_in_b

// Whether the movement lays each piece inside the one that it's paired with.
pub spec fn nests(small: Puzzle, large: Puzzle, movement: Movement, pairing: Pairing) -> Bool {
  every from in small.shape.squares {
    any to in large.shape.squares {
      movement.carries(from, to)
        and (pairing == :a_in_b)
          == (small.cut.piece.squares.has(from) != large.cut.piece.squares.has(to))
    }
  }
}

pub spec fn nests_either_way(small: Puzzle, large: Puzzle, movement: Movement) -> Bool {
  opaque
  nests(small, large, movement, :a_in_a) or nests(small, large, movement, :a_in_b)
}

pub spec fn is_smaller_copy(small: Puzzle, large: Puzzle) -> Bool {
  opaque
  small.shape.squares.size < large.shape.squares.size
    and 4 * small.shape.squares.size >= 3 * large.shape.squares.size
    and any movement: Movement { nests_either_way(small, large, movement) }
}

pub spec fn are_near_copies(one: Puzzle, other: Puzzle) -> Bool {
  is_smaller_copy(one, other) or is_smaller_copy(other, one)
}
